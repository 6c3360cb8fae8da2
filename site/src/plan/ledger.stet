// The count for the year that's shown: where every animal came from, and where it went.
import fields
import extra/data_table { column }
import ../rules/animals { BySpecies, Species, by_species }
import ../rules/flocks { Cohorts, Flock, age_count, grown }
import ../rules/seasons { FlockYear }
import ../shown
import ../silhouettes { Badge }
import ../state
import ../words

data Row { label: Text, heads: BySpecies<Int> }
Row is fields.Fields

fn row_of(label: Str, heads: fn(FlockYear) -> Int) -> Row {
  Row { label, heads: by_species(species => heads(shown.year.flocks.at(species))) }
}

live rows: List<Row> = [
  row_of("Last autumn", flock => flock.opening.heads()),
  row_of("+ Born", flock => flock.born),
  row_of("− Died in winter", flock => flock.died.heads()),
  row_of("− Household use", flock => flock.eaten.heads()),
  row_of("− Sold as planned", flock => flock.planned().heads()),
  row_of("− Sold by force", flock => flock.forced.heads()),
  row_of("= This autumn", flock => flock.closing.heads()),
]

pub view Ledger() {
  live columns = [column("label", "Animals", sortable: false)] + Species.all.map(
    species => column(species.name, species.title, sortable: false, numeric: true, has_data: false)
  )
  live table = data_table.table(@rows, row => row.label, @columns)

  <section id="ledger" class="panel">
    <h2>"The count for year {shown.year.number}"</h2>
    <data_table.Table table={@table} label="The count" cards={false}>
      view cell(row, field) {
        if Species.from_name(field) is some(species) {
          {row.heads.at(species).with_commas()}
        } else {
          {row.label}
        }
      }
    </data_table.Table>
    <div class="sales">
      for species in Species.all { <SaleList species={species}/> }
    </div>
  </section>
}

view SaleList(species: Species) {
  live flock = shown.year.flocks.at(species)
  live stock = state.farm.stocks.at(species)

  <div class="sale species-{species.name}">
    if @flock.heads_sold() == 0 {
      <h3><Badge species={species}/>"Sell no {species.many}"</h3>
    } else {
      <h3><Badge species={species}/>"Sell {words.animals(@flock.heads_sold(), species)}"</h3>
    }
    (planned, forced) = (@flock.planned().heads(), @flock.forced.heads())
    if planned > 0 and forced > 0 { <h4>"{planned.with_commas()} as planned"</h4> }
    <ul class="planned">
      for line in sale_lines(@flock.planned()) { <li>{line}</li> }
    </ul>
    if forced > 0 {
      <h4 class="danger">"{forced.with_commas()} by force"</h4>
      <ul class="forced">
        for line in sale_lines(@flock.forced) { <li>{line}</li> }
      </ul>
    }
    <small>
      females = grown(@flock.closing.females, @stock.breeding.age)
      males = grown(@flock.closing.males, @stock.breeding.age)
      "Of breeding age: {females.with_noun("female", "females")} ({@stock.protected.females.with_commas()} protected) and {males.with_noun("male", "males")} ({@stock.protected.males.with_commas()})."
    </small>
  </div>
}

fn sale_lines(sold: Flock) -> List<Text> {
  lines_for(sold.males, "male", "males") + lines_for(sold.females, "female", "females")
}

fn lines_for(sold: Cohorts, one: Str, many: Str) -> List<Text> {
  var lines = List<Text>()
  for age in reverse 0..age_count {
    if sold[age] > 0 {
      lines.push("{sold[age].with_noun(one, many)} aged {words.age(age)}")
    }
  }

  lines
}
