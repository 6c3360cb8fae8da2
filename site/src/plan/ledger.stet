// The count for the year that's shown: where every animal came from, and where it went.
import fields
import extra/data_table { column }
import ../rules/animals { Species }
import ../rules/flocks { Cohorts, Flock, age_count, grown }
import ../rules/seasons { FlockYear }
import ../silhouettes { Badge }
import ../state
import ../words

data Row { label: Text, goats: Int, sheep: Int, cattle: Int, horses: Int }
Row is fields.Fields

live year = state.outlook.year(state.shown_year)

fn row_of(label: Str, heads: fn(FlockYear) -> Int) -> Row {
  flocks = @year.flocks
  Row {
    label,
    goats: heads(flocks.goats),
    sheep: heads(flocks.sheep),
    cattle: heads(flocks.cattle),
    horses: heads(flocks.horses),
  }
}

live rows: List<Row> = [
  row_of("Last autumn", flock => flock.opening.heads()),
  row_of("+ Born", flock => flock.born),
  row_of("− Died in winter", flock => flock.died.heads()),
  row_of("− Household use", flock => flock.eaten.heads()),
  row_of("− Sold", flock => flock.heads_sold()),
  row_of("= This autumn", flock => flock.closing.heads()),
]

pub view Ledger() {
  live columns = [column("label", "Animals", sortable: false)]
    + Species.all.map(species => column(species.name, species.title, sortable: false))
  live table = data_table.table(@rows, row => row.label, @columns)

  <section id="ledger" class="panel">
    <h2>"The count for year {@year.number}"</h2>
    <data_table.Table table={@table} label="The count" cards={false}/>
    <div class="sales">
      for species in Species.all { <SaleList species={species}/> }
    </div>
  </section>
}

view SaleList(species: Species) {
  live flock = @year.flocks.at(species)
  live stock = state.farm.stocks.at(species)

  <div class="sale species-{species.name}">
    if @flock.planned.heads() == 0 {
      <h3><Badge species={species}/>"Sell no {species.many}"</h3>
    } else {
      <h3><Badge species={species}/>"Sell {words.animals(@flock.planned.heads(), species)}"</h3>
    }
    <ul>
      for line in sale_lines(@flock.planned) { <li>{line}</li> }
    </ul>
    <small>
      females = grown(@flock.closing.females, @stock.breeding.age)
      males = grown(@flock.closing.males, @stock.breeding.age)
      "Of breeding age: {females.with_noun("female", "females")} ({@stock.protected.females} protected) and {males.with_noun("male", "males")} ({@stock.protected.males})."
    </small>
  </div>
}

fn sale_lines(sold: Flock) -> List<Text> {
  lines_for(sold.males, "male", "males") + lines_for(sold.females, "female", "females")
}

fn lines_for(sold: Cohorts, one: Str, many: Str) -> List<Text> {
  var lines = List<Text>()
  for age in reverse 0..age_count {
    if sold[age] > 0 {
      lines.push("{sold[age].with_noun(one, many)} aged {words.age(age)}")
    }
  }

  lines
}
