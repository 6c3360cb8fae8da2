// A planner for a Mongolian herding family, which trades goats against sheep, cattle and horses.
import site
import widgets/tooltips
import ./plan/screen { PlanScreen }

// The page works from any folder of a host.
const config = site.Config { base: "./" }

view Page() {
  <div class="page">
    <header class="masthead">
      <hgroup>
        <h1>"Goats, Sheep and Winter Hay"</h1>
        <p>"One pasture, ten years and a killing winter. What should the herd be?"</p>
      </hgroup>
    </header>
    <main><PlanScreen/></main>
    <tooltips.Tooltips/>
  </div>
}
