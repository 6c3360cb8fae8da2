// The sales that the plan calls for, and those that are forced, in all ten years.
import browser
import fields
import icons { Icon }
import extra/data_table { Column, column }
import ../rules/animals { Species }
import ../rules/plans { YearNumber }
import ../rules/sheets { spreadsheet }
import ../state
import ../words

data Row { year: YearNumber, is_dzud: Bool, cash: Int }
Row is fields.Fields

live rows = state.outlook.years.map(year => Row {
  year: year.number,
  is_dzud: year.winter == :dzud,
  cash: year.cash.net(),
})

fn sales_column(field: Str, label: Str) -> Column {
  column(field, label, sortable: false, numeric: true, has_data: false)
}

pub view SalesTable() {
  live columns = [column("year", "Year", sortable: false)]
    + Species.all.map(species => sales_column(species.name, species.title))
    + [sales_column("sales", "They fetch"), column("cash", "Year’s cash", sortable: false)]
  live table = data_table.table(@rows, row => "{row.year}", @columns)

  <section id="sales" class="panel">
    <header>
      <h2>"What to sell each autumn"</h2>
      <button
        class="ghost small"
        on.click={Files.download(File([spreadsheet(state.outlook)], "ten-years.csv"))}
      >
        <Icon name={icons.download}/>"Spreadsheet"
      </button>
    </header>
    <data_table.Table table={@table} label="Sales in each year" cards={false}>
      view cell(row, field) {
        year = state.outlook.year(row.year)
        match field {
          "year" => <YearButton row={row}/>
          "sales" => <Sale
            planned={year.cash.earnings.sum(earned => earned.sales)}
            forced={year.cash.earnings.sum(earned => earned.forced_sales)}
            write={words.millions}
          />
          "cash" => "{words.millions(row.cash)}"
          else => if Species.from_name(field) is some(species) {
            flock = year.flocks.at(species)
            <Sale
              planned={flock.planned.heads()}
              forced={flock.forced.heads()}
              write={count => count.with_commas()}
            />
          }
        }
      }
    </data_table.Table>
  </section>
}

view Sale(planned: Int, forced: Int, write: fn(Int) -> Text) {
  {write(planned)}
  if forced > 0 { " " <small class="forced">"+{write(forced)} forced"</small> }
}

view YearButton(row: Row) {
  <button
    class="link"
    class.dzud={row.is_dzud}
    aria-label="Show the count for year {row.year}"
    aria-current={if row.year == state.shown_year { "true" }}
    on.click={
      state.show_year(row.year)
      Window.scroll_into_view("ledger")
    }
  >
    if row.is_dzud { <Icon name={icons.snowflake}/> }
    "{row.year}"
  </button>
}
