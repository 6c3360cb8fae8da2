// The sales that the plan calls for, and those that are forced, in all ten years.
import browser
import fields
import icons { Icon }
import extra/data_table { column }
import ../rules/animals { by_species }
import ../rules/forecasts { Year }
import ../rules/plans { YearNumber }
import ../rules/sheets { spreadsheet }
import ../shown
import ../state
import ../words

data Row {
  year: YearNumber,
  is_dzud: Bool,
  is_forced: Bool,
  goats: Int,
  sheep: Int,
  cattle: Int,
  horses: Int,
  sales: Int,
  cash: Int,
}

Row is fields.Fields

// A year's forced sales have a row of their own, under the plan's.
live rows = state.outlook.years.flat_map(year => {
  planned = row_for(year, is_forced: false)
  if year.heads_forced() == 0 { [planned] } else { [planned, row_for(year, is_forced: true)] }
})

fn row_for(year: Year, is_forced: Bool) -> Row {
  heads = by_species(species => {
    flock = year.flocks.at(species)
    if is_forced { flock.forced.heads() } else { flock.planned().heads() }
  })

  Row {
    year: year.number,
    is_dzud: year.winter == :dzud,
    is_forced,
    goats: heads.goats,
    sheep: heads.sheep,
    cattle: heads.cattle,
    horses: heads.horses,
    sales: year.cash.earnings.sum(earned => if is_forced {
      earned.forced_sales
    } else {
      earned.sales
    }),
    cash: year.cash.net(),
  }
}

pub view SalesTable() {
  live columns = [
    column("year", "Year", sortable: false),
    column("goats", "Goats", sortable: false),
    column("sheep", "Sheep", sortable: false),
    column("cattle", "Cattle", sortable: false),
    column("horses", "Horses", sortable: false),
    column("sales", "They fetch", sortable: false),
    column("cash", "Year’s cash", sortable: false),
  ]
  live table = data_table.table(@rows, row => "{row.year} {row.is_forced}", @columns)

  <section id="sales" class="panel">
    <header>
      <h2>"What to sell each autumn"</h2>
      <button
        class="ghost small"
        on.click={Files.download(File([spreadsheet(state.outlook)], "ten-years.csv"))}
      >
        <Icon name={icons.download}/>"Spreadsheet"
      </button>
    </header>
    <data_table.Table table={@table} label="Sales in each year" cards={false}>
      view cell(row, field) {
        match field {
          "year" => if row.is_forced {
            <span class="forced">"Forced"</span>
          } else {
            <YearButton row={row}/>
          }
          "goats" => "{row.goats.with_commas()}"
          "sheep" => "{row.sheep.with_commas()}"
          "cattle" => "{row.cattle.with_commas()}"
          "horses" => "{row.horses.with_commas()}"
          "sales" => "{words.millions(row.sales)}"
          else => if not row.is_forced { "{words.millions(row.cash)}" }
        }
      }
    </data_table.Table>
    if @rows.any(row => row.is_forced) {
      <small>
        "A “Forced” row is sold on top of the plan’s row above it, and counts in that year’s cash."
      </small>
    }
  </section>
}

view YearButton(row: Row) {
  <button
    class="link"
    class.dzud={row.is_dzud}
    aria-label="Show the count for year {row.year}"
    aria-current={if row.year == shown.number { "true" }}
    on.click={
      shown.look_at(row.year)
      Window.scroll_into_view("ledger")
    }
  >
    if row.is_dzud { <Icon name={icons.snowflake}/> }
    "{row.year}"
  </button>
}
