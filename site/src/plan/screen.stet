// The screen where a plan is made, with its controls beside what comes of it.
import ./sales { SalesTable }
import ./sliders { PaceAndHay, ShareSliders }

pub view PlanScreen() {
  <div class="screen">
    <aside class="panel controls" aria-label="The plan">
      <ShareSliders/>
      <PaceAndHay/>
    </aside>
    <div class="results">
      <SalesTable/>
    </div>
  </div>
}
