// The four figures that sum up the plan on the sliders.
import ../rules/outlooks { outlook_for }
import ../rules/plans { year_count }
import ../state
import ../words { millions }

pub view Totals() {
  live outlook = state.outlook
  live leanest = @outlook.leanest_year()

  <dl id="totals">
    <div>
      <dt>"Cash in ten years"</dt>
      <dd>{millions(@outlook.total_cash())}</dd>
      <dd>"{millions(@outlook.total_cash() / year_count)} a year, after costs"</dd>
    </div>
    <div>
      <dt>"Leanest year: {@leanest}"</dt>
      <dd>{millions(@outlook.cash_in(@leanest).unforced())}</dd>
      if @outlook.short_years().is_empty() {
        <dd class="success">"Enough to live on every year"</dd>
      } else {
        <dd class="danger">"Too little to live on in {words.years(@outlook.short_years())}"</dd>
      }
    </div>
    <DzudTotal/>
    <div>
      <dt>"Herd after ten years"</dt>
      <dd>"{@outlook.final_heads().with_commas()} head"</dd>
      <dd>"Worth {millions(@outlook.final_worth())}"</dd>
    </div>
  </dl>
  <small>
    "The leanest year, and the years that are short, leave out what forced sales fetch."
  </small>
}

view DzudTotal() {
  live without_dzud = outlook_for(state.farm, state.draft, none)

  <div>
    <dt>"The severe winter kills"</dt>
    if state.outlook.dzud() is some(year) {
      cost = @without_dzud.cash_and_herd() - state.outlook.cash_and_herd()
      <dd>"{year.heads_lost().with_commas()} head"</dd>
      <dd>"It costs {millions(cost)} in cash and herd"</dd>
    } else {
      <dd>"–"</dd>
      <dd>"Pick a year above to drop one in"</dd>
    }
  </div>
}
