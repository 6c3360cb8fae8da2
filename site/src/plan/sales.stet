// The sales that the plan calls for, in all ten years.
import browser
import fields
import icons { Icon }
import extra/data_table { column }
import ../rules/plans { YearNumber }
import ../rules/sheets { spreadsheet }
import ../state
import ../words

data Row {
  year: YearNumber,
  is_dzud: Bool,
  goats: Int,
  sheep: Int,
  cattle: Int,
  horses: Int,
  sales: Int,
  cash: Int,
}

Row is fields.Fields

live rows = state.outlook.years.map(year => Row {
  year: year.number,
  is_dzud: year.winter == :dzud,
  goats: year.flocks.goats.heads_sold(),
  sheep: year.flocks.sheep.heads_sold(),
  cattle: year.flocks.cattle.heads_sold(),
  horses: year.flocks.horses.heads_sold(),
  sales: state.outlook.cash_in(year.number).earnings
    .sum(earnings => earnings.sales + earnings.forced_sales),
  cash: state.outlook.cash_in(year.number).net(),
})

pub view SalesTable() {
  live columns = [
    column("year", "Year", sortable: false),
    column("goats", "Goats", sortable: false),
    column("sheep", "Sheep", sortable: false),
    column("cattle", "Cattle", sortable: false),
    column("horses", "Horses", sortable: false),
    column("sales", "They fetch", sortable: false),
    column("cash", "Year’s cash", sortable: false),
  ]
  live table = data_table.table(@rows, row => "{row.year}", @columns)

  <section id="sales" class="panel">
    <header>
      <h2>"What to sell each autumn"</h2>
      <button
        class="ghost small"
        on.click={Files.download(File([spreadsheet(state.outlook)], "ten-years.csv"))}
      >
        <Icon name={icons.download}/>"Spreadsheet"
      </button>
    </header>
    <data_table.Table table={@table} label="Sales in each year" cards={false}>
      view cell(row, field) {
        match field {
          "year" => <YearButton row={row}/>
          "sales" => "{words.millions(row.sales)}"
          "cash" => "{words.millions(row.cash)}"
          else => "{@table.cell_text(row, field)}"
        }
      }
    </data_table.Table>
  </section>
}

view YearButton(row: Row) {
  <button
    class="link"
    class.dzud={row.is_dzud}
    aria-label="Show the count for year {row.year}"
    aria-current={if row.year == state.shown_year { "true" }}
    on.click={
      state.show_year(row.year)
      Window.scroll_into_view("ledger")
    }
  >
    if row.is_dzud { <Icon name={icons.snowflake}/> }
    "{row.year}"
  </button>
}
