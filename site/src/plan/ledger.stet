// The count for the year that's shown: where every animal came from, and where it went.
import fields
import extra/data_table { column }
import ../rules/animals { Species }
import ../rules/flocks { Cohorts, Flock, age_count, grown }
import ../silhouettes { Badge }
import ../state
import ../words

data Row {
  species: Species,
  opening: Int,
  born: Int,
  died: Int,
  eaten: Int,
  sold: Int,
  closing: Int,
}

Row is fields.Fields

live year = state.outlook.year(state.shown_year)

live rows = Species.all.map(species => {
  flock = @year.flocks.at(species)
  Row {
    species,
    opening: flock.opening.heads(),
    born: flock.born,
    died: flock.died.heads(),
    eaten: flock.eaten.heads(),
    sold: flock.sold.heads(),
    closing: flock.closing.heads(),
  }
})

pub view Ledger() {
  live columns = [
    column("species", "Species"),
    column("opening", "Last autumn"),
    column("born", "+ Born"),
    column("died", "− Died"),
    column("eaten", "− Household"),
    column("sold", "− Sold"),
    column("closing", "= This autumn"),
  ]
  live table = data_table.table(@rows, row => row.species.name, @columns)

  <section id="ledger" class="panel">
    <h2>"The count for year {@year.number}"</h2>
    <data_table.Table table={@table} label="The count" cards={false} class="pin-first">
      view cell(row, field) {
        match field {
          "species" => <span><Badge species={row.species}/>" {row.species.title}"</span>
          else => "{@table.cell_text(row, field)}"
        }
      }
    </data_table.Table>
    <div class="sales">
      for species in Species.all { <SaleList species={species}/> }
    </div>
  </section>
}

view SaleList(species: Species) {
  live flock = @year.flocks.at(species)
  live stock = state.farm.stocks.at(species)

  <div class="sale species-{species.name}">
    if @flock.sold.heads() == 0 {
      <h3>"Sell no {species.many}"</h3>
    } else {
      <h3>"Sell {words.animals(@flock.sold.heads(), species)}"</h3>
    }
    <ul>
      for line in sale_lines(@flock.sold) { <li>{line}</li> }
    </ul>
    <small>
      females = grown(@flock.closing.females, @stock.breeding.age)
      males = grown(@flock.closing.males, @stock.breeding.age)
      "Of breeding age: {females.with_noun("female", "females")} ({@stock.protected.females} protected) and {males.with_noun("male", "males")} ({@stock.protected.males})."
    </small>
  </div>
}

fn sale_lines(sold: Flock) -> List<Text> {
  lines_for(sold.males, "male", "males") + lines_for(sold.females, "female", "females")
}

fn lines_for(sold: Cohorts, one: Str, many: Str) -> List<Text> {
  var lines = List<Text>()
  for age in reverse 0..age_count {
    if sold[age] > 0 {
      lines.push("{sold[age].with_noun(one, many)} aged {words.age(age)}")
    }
  }

  lines
}
