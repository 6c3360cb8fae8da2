// Nobody gets to choose the year of a dzud, so this tries every plan against every year.
import fields
import icons { Icon }
import extra/data_table { Column, column }
import ../rules/marks { Score }
import ../rules/outlooks { outlook_for }
import ../rules/plans { Plan, year_count }
import ../state
import ../words
import ./rivals { RivalName }
import ./tables { Total, all_rows }

// `totals` has the cash and herd with no dzud, and then with one in each year from 1 on.
data Row { id: Size, totals: List<Score> }
Row is fields.Fields

fn totals_for(plan: Plan) -> List<Score> {
  List.filled_by(year_count + 1, year => {
    outlook = outlook_for(state.farm, plan, if year == 0 { none } else { year })
    Score { value: outlook.cash_and_herd(), faults: outlook.faults() }
  })
}

// The column for each year is named by its number.
fn year_column(year: Int) -> Column {
  column("{year}", if year == 0 { "None" } else { "Year {year}" }, numeric: true, has_data: false)
}

fn is_best(row: Row, rows: [Row], year: Int) -> Bool {
  marks.is_best(row.totals[year], rows.map(other => other.totals[year]))
}

pub view AnyYear() {
  live rows = rivals.rivals.map(rival => Row { id: rival.id, totals: totals_for(rival.plan) })
  live columns =
    [column("name", "Plan", has_data: false)] + List.filled_by(year_count + 1, year_column)
  live table = data_table.table(@rows, row => "{row.id}", @columns, all_rows)

  <section id="any-year" class="panel">
    <header>
      <h2>"Whichever year it strikes"</h2>
      <p>
        "Ten years’ cash, and the worth of the herd at the end, for each year that the severe winter could come in."
      </p>
    </header>
    <data_table.Table
      table={@table}
      label="Cash and herd, by the year of the severe winter"
      cards={false}
      class="pin-first"
    >
      view cell(row, field) {
        if field.to_int() is some(year) {
          if row.totals[year].faults.overgrazes { <OvergrazingFlag/> }
          if row.totals[year].faults.goes_without { <GoingWithoutFlag/> }
          <Total text={words.millions(row.totals[year].value)} is_best={is_best(row, @rows, year)}/>
        } else if rivals.rivals.get(row.id) is some(rival) {
          <RivalName rival={rival}/>
        }
      }
    </data_table.Table>
    if @rows.any(row => row.totals.any(total => total.faults.overgrazes)) {
      <p class="legend">
        <OvergrazingFlag/>
        "The plan overgrazes in those ten years: an autumn’s sales leave more animals than the pasture can feed. Such a figure is never marked best."
      </p>
    }
    if @rows.any(row => row.totals.any(total => total.faults.goes_without)) {
      <p class="legend">
        <GoingWithoutFlag/>
        "The family goes without in those ten years: it can’t meet its costs, and can borrow and sell no more. Such a figure is never marked best."
      </p>
    }
  </section>
}

view OvergrazingFlag() {
  <span class="flag" role="img" aria-label="Overgrazes"><Icon name={icons.triangle_alert}/></span>
}

view GoingWithoutFlag() {
  <span class="flag without" role="img" aria-label="Goes without">
    <Icon name={icons.utensils_crossed}/>
  </span>
}
