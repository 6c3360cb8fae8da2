// The four animals, drawn facing right with their feet at the origin.
import ./rules/animals { Species }

table body(species: Species) -> Literal {
  :goats  => "M-11-17Q-4-20 5-18L9-25Q12-27 14-24L18-20Q17-18 15-19L14.5-14L12.5-19L11-19L9-10Q0-6-10-9Q-13-12-11-17Z"
  :sheep  => "M-10-9a4 4 0 0 1-2-7a4.5 4.5 0 0 1 6-4a5 5 0 0 1 8 0a4.5 4.5 0 0 1 7 3a4.5 4.5 0 0 1 0 8a5 5 0 0 1-7 2a5 5 0 0 1-7 0a4 4 0 0 1-5-2ZM8-19Q12-23 15-19L18-14Q17-11 14-12L9-14Z"
  :cattle => "M-20-29Q-8-28 4-29Q9-32 14-29L20-31Q24-32 25-28L29-21Q28-18 25-19L19-21Q16-13 11-12Q-2-9-10-11Q-13-7-15-11L-19-13Q-23-20-20-29Z"
  :horses => "M-18-30Q-12-33-4-30Q3-30 6-33Q9-42 16-45L18-49L20-44L29-35Q29-32 26-32L19-36L14-21Q12-16 6-17Q-4-15-10-18L-18-18Q-22-24-18-30Z"
}

// Legs, tails and horns.
table limbs(species: Species) -> Literal {
  :goats  => "M-9-10L-10 0M-6-9L-5 0M5-9L4 0M7-10L9 0M-11-16L-14-20M11-26Q9-32 3-30"
  :sheep  => "M-7-8V0M-3-8V0M4-8V0M7-8L8 0"
  :cattle => "M-18-14L-19 0M-14-13L-13 0M7-13L6 0M11-13L12 0M-20-28Q-25-25-24-14M21-31Q24-33 23-36M19-31Q16-33 17-36"
  :horses => "M-16-20L-19-10L-18 0M-12-19L-13-10L-11 0M7-18L6 0M11-19L13-9L12 0M-19-29Q-26-27-24-12M-19-29Q-24-24-22-13"
}

// It goes inside an <svg>, and takes the color of the text.
pub view Silhouette(species: Species) {
  <path d={body(species)} fill="currentColor"/>
  <path
    d={limbs(species)}
    fill="none"
    stroke="currentColor"
    stroke-width={if species is :goats | :sheep { 1.8 } else { 2.8 }}
    stroke-linecap="round"
    stroke-linejoin="round"
  />
}

// The animal at the size of an icon, in its species' color.
pub view Badge(species: Species) {
  live size = if species is :goats | :sheep { 36 } else { 56 }

  <svg
    class="animal species-{species.name}"
    viewBox="{2 - @size / 2} {3 - @size} {@size} {@size}"
    aria-hidden="true"
  >
    <Silhouette species={species}/>
  </svg>
}
