// The screen where a plan is made, with its controls beside what comes of it.
import ../rules/cautions { cautions }
import ../shown
import ../state
import ../years { DzudPicker, YearPicker }
import ./scene { Scene }
import ./totals { Totals }
import ./warnings { Warnings }
import ./ledger { Ledger }
import ./trends { BalanceChart, CashChart, HayChart, HerdChart }
import ./shelf { Shelf }
import ./sales { SalesTable }
import ./sliders { Sliders }

pub view PlanScreen() {
  <div class="screen">
    <Shelf/>
    <aside class="panel controls" aria-label="The plan"><Sliders/></aside>
    <div class="results">
      <section class="panel picture">
        <Scene/>
        <div class="pickers">
          <YearPicker/>
          <DzudPicker
            on.pick={
              state.set_dzud_year(value)
              if value is some(year) { shown.look_at(year) }
            }
          />
        </div>
      </section>
      <section class="panel">
        <Totals/>
        <Warnings cautions={cautions(state.outlook)}/>
      </section>
      <div class="pair"><CashChart/><HerdChart/></div>
      <BalanceChart/>
      <div class="pair uneven"><SalesTable/><HayChart/></div>
      <Ledger/>
    </div>
  </div>
}
