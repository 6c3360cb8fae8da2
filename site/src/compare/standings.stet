// The plans' totals side by side, with the best of each marked.
import fields
import icons { Icon }
import extra/data_table { Query, column }
import ../rules/marks { Faults, Score }
import ../share_bar { ShareBar }
import ../words { millions }
import ./rivals { Rival, RivalName }

data Row {
  id: Size,
  name: Text,
  cash: Int,
  leanest: Int,
  short_years: Int,
  lowest: Int,
  forced: Int,
  lost: Int,
  worth: Int,
  both: Int,
  faults: Faults,
}

Row is fields.Fields

fn row_for(rival: Rival) -> Row {
  outlook = rival.outlook
  Row {
    id: rival.id,
    name: rival.name,
    cash: outlook.total_cash(),
    leanest: outlook.cash_in(outlook.leanest_year()).unforced(),
    short_years: outlook.short_years().size,
    lowest: outlook.lowest_balance(),
    forced: outlook.heads_forced(),
    lost: outlook.dzud()?.heads_lost() else 0,
    worth: outlook.final_worth(),
    both: outlook.cash_and_herd(),
    faults: outlook.faults(),
  }
}

live rows = rivals.rivals.map(row_for)

fn is_best(row: Row, figure: fn(Row) -> Int) -> Bool {
  scores = @rows.map(other => Score { value: figure(other), faults: other.faults })
  marks.is_best(Score { value: figure(row), faults: row.faults }, scores)
}

// Plans are there to be seen side by side, so a table of them has just one page.
pub const all_rows = Query { page_size: 0xffff_ffff }

pub view Standings() {
  var query = all_rows
  live columns = [
    column("name", "Plan"),
    column("shares", "Pasture, hay and pace", has_data: false),
    column("cash", "Cash in ten years"),
    column("leanest", "Leanest year"),
    column("short_years", "Years short"),
    column("lowest", "Lowest balance"),
    column("forced", "Forced sales"),
    column("lost", "Severe winter kills"),
    column("worth", "Herd at the end"),
    column("both", "Cash and herd"),
  ]
  live table =
    data_table.table(@rows, row => "{row.id}", @columns, @query, on.query: @query = value)

  <data_table.Table
    id="standings"
    table={@table}
    label="The plans’ totals"
    cards={false}
    class="pin-first"
  >
    view cell(row, field) {
      rival = rivals.rivals.get(row.id) else return
      match field {
        "name" => <NameAndFaults rival={rival}/>
        "shares" => <Recipe rival={rival}/>
        "cash" => <Total text={millions(row.cash)} is_best={is_best(row, it => it.cash)}/>
        "leanest" => <Total text={millions(row.leanest)} is_best={is_best(row, it => it.leanest)}/>
        "short_years" => <Total
          text="{row.short_years}"
          is_best={is_best(row, it => -it.short_years)}
        />
        "lowest" => <Total text={millions(row.lowest)} is_best={is_best(row, it => it.lowest)}/>
        "forced" => <Total
          text={row.forced.with_commas()}
          is_best={is_best(row, it => -it.forced)}
        />
        "lost" => <Total text={row.lost.with_commas()} is_best={is_best(row, it => -it.lost)}/>
        "worth" => <Total text={millions(row.worth)} is_best={is_best(row, it => it.worth)}/>
        else => <Total text={millions(row.both)} is_best={is_best(row, it => it.both)}/>
      }
    }
  </data_table.Table>
}

view NameAndFaults(rival: Rival) {
  live overgrazing = rival.outlook.overgrazing_years()
  live without = rival.outlook.years_without()

  <RivalName rival={rival}/>
  if not @overgrazing.is_empty() {
    <small class="overgrazes">
      <Icon name={icons.triangle_alert}/>"Overgrazes in {words.years(@overgrazing)}"
    </small>
  }
  if not @without.is_empty() {
    <small class="without">
      <Icon name={icons.utensils_crossed}/>"Goes without in {words.years(@without)}"
    </small>
  }
}

view Recipe(rival: Rival) {
  <div class="recipe">
    <ShareBar shares={rival.plan.shares}/>
    <small>
      "Buys {rival.outlook.year(1).hay_bought} t, gets there in {rival.plan.years_to_get_there.with_noun("year", "years")}"
    </small>
    if rival.plan.thinning > 0 {
      <small>"Sells {rival.plan.thinning}% before a severe winter"</small>
    }
  </div>
}

pub view Total(text: Str, is_best: Bool) {
  if is_best { <mark>{text}</mark> } else { {text} }
}
