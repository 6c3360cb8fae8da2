// The plans' totals side by side, with the best of each marked.
import fields
import icons { Icon }
import extra/data_table { column }
import ../rules/marks { Faults, Score }
import ../rules/outlooks { Outlook }
import ../share_bar { ShareBar }
import ../words { millions }
import ./rivals { Rival, RivalName }
import ./tables { Total, all_rows }

type Measure = fn(Outlook) -> Int
type Writer = fn(Int) -> Text
type Better = more | fewer

// One of the totals that plans are compared by.
table Figure  | heading: Str          | value_in: Measure      | write: Writer | better: Better {
  cash        | "Cash in ten years"   | Outlook.total_cash     | millions      | :more
  leanest     | "Leanest year"        | leanest_cash           | millions      | :more
  short_years | "Years short"         | years_short            | count         | :fewer
  lowest      | "Lowest balance"      | Outlook.lowest_balance | millions      | :more
  forced      | "Forced sales"        | Outlook.heads_forced   | count         | :fewer
  lost        | "Severe winter kills" | heads_killed           | count         | :fewer
  worth       | "Herd at the end"     | Outlook.final_worth    | millions      | :more
  both        | "Cash and herd"       | Outlook.cash_and_herd  | millions      | :more
}

fn leanest_cash(outlook: Outlook) -> Int { outlook.cash_in(outlook.leanest_year()).unforced() }
fn years_short(outlook: Outlook) -> Int { outlook.short_years().size }
fn heads_killed(outlook: Outlook) -> Int { outlook.dzud()?.heads_lost() else 0 }
fn count(number: Int) -> Text { number.with_commas() }

// `values` are in the order of the figures.
data Row { id: Size, name: Text, values: List<Int>, sort_keys: SortKeys, faults: Faults }
Row is fields.Fields

// The same values under their figures' names, since a table can sort only by a named field.
data SortKeys {
  cash: Int,
  leanest: Int,
  short_years: Int,
  lowest: Int,
  forced: Int,
  lost: Int,
  worth: Int,
  both: Int,
}

SortKeys is fields.Fields

fn row_for(rival: Rival) -> Row {
  values = Figure.all.map(figure => figure.value_in(rival.outlook))
  by_name = Map.of(Figure.all, figure => (Text(figure.name), "{values[Int(figure)]}"))
  sort_keys = fields.read<SortKeys>(by_name) else panic("each sort key is a figure")
  Row { id: rival.id, name: rival.name, values, sort_keys, faults: rival.outlook.faults() }
}

live rows = rivals.rivals.map(row_for)

// A higher score is always the better.
fn Row.score(self, figure: Figure) -> Score {
  value = @values[Int(figure)]
  Score { value: if figure.better == :more { value } else { -value }, faults: @faults }
}

// Every plan's score, for each figure in turn.
live scores = Figure.all.map(figure => @rows.map(row => row.score(figure)))

fn is_best(row: Row, figure: Figure) -> Bool {
  marks.is_best(row.score(figure), @scores[Int(figure)])
}

pub view Standings() {
  var query = all_rows
  live columns = [
    column("name", "Plan"),
    column("shares", "Pasture, hay and pace", has_data: false),
  ] + Figure.all.map(figure => column("sort_keys.{figure.name}", figure.heading))
  live table =
    data_table.table(@rows, row => "{row.id}", @columns, @query, on.query: @query = value)

  <data_table.Table
    id="standings"
    table={@table}
    label="The plans’ totals"
    cards={false}
    class="pin-first"
  >
    view cell(row, field) {
      rival = rivals.rivals.get(row.id) else return
      if field.strip_prefix("sort_keys.") is some(name) and Figure.from_name(name) is some(figure) {
        <Total text={figure.write(row.values[Int(figure)])} is_best={is_best(row, figure)}/>
      } else if field == "name" {
        <NameAndFaults rival={rival}/>
      } else {
        <Recipe rival={rival}/>
      }
    }
  </data_table.Table>
}

view NameAndFaults(rival: Rival) {
  live overgrazing = rival.outlook.overgrazing_years()
  live without = rival.outlook.years_without()

  <RivalName rival={rival}/>
  if not @overgrazing.is_empty() {
    <small class="overgrazes">
      <Icon name={icons.triangle_alert}/>"Overgrazes in {words.years(@overgrazing)}"
    </small>
  }
  if not @without.is_empty() {
    <small class="without">
      <Icon name={icons.utensils_crossed}/>"Goes without in {words.years(@without)}"
    </small>
  }
}

view Recipe(rival: Rival) {
  <div class="recipe">
    <ShareBar shares={rival.plan.shares}/>
    <small>
      "Buys {rival.outlook.year(1).hay_bought} t, gets there in {rival.plan.years_to_get_there.with_noun("year", "years")}"
    </small>
    if rival.plan.thinning > 0 {
      <small>"Sells {rival.plan.thinning}% before a severe winter"</small>
    }
  </div>
}
