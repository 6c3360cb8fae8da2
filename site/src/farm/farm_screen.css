.screen { display: grid; grid-template-columns: minmax(0, 1fr); gap: 0.8rem }
.groups { display: grid; grid-template-columns: repeat(auto-fill, minmax(min(22rem, 100%), 1fr)); gap: 1rem }
.topic { display: inline-flex; align-items: center; gap: 0.35rem }
