// The screen where the saved plans go through the same ten years.
import ../plan/warnings { Warnings }
import ../rules/cautions { cautions_about_figures }
import ../state
import ../years { DzudPicker }
import ./any_year { AnyYear }
import ./curves { BalanceCurves, CashCurves, HerdCurves }
import ./standings { Standings }

pub view CompareScreen() {
  <div class="screen">
    <section class="panel whole">
      <header>
        <h2>"The same ten years, for every plan"</h2>
        if state.plans.size < 2 {
          <p>"Save two plans or more on the Plan screen, and they’ll be compared here."</p>
        } else {
          <p>
            "The best in each column is marked, of the plans that neither overgraze nor leave the family to go without."
          </p>
        }
        <p>
          "A year is short if its cash is less than your living costs. “Leanest year” and “Years short” leave out what forced sales fetch."
        </p>
      </header>
      <Warnings cautions={cautions_about_figures(state.farm)}/>
      <DzudPicker on.pick={state.set_dzud_year(value)}/>
      <Standings/>
    </section>
    <div class="whole"><BalanceCurves/></div>
    <CashCurves/>
    <HerdCurves/>
    <div class="whole"><AnyYear/></div>
  </div>
}
