// The table where one species' animals are entered, by age and sex.
import fields
import extra/data_table { column }
import ../rules/animals { Species }
import ../rules/flocks { Age, Count, age_count }
import ../state
import ../words
import ./inputs { Field }

data Row { age: Age, females: Count, males: Count }
Row is fields.Fields

// What Mongolian herders call an animal of each age.
table age_name(species: Species, age: Age) -> Str {
  :goats  | 0 => "ishig"
  :goats  | 1 => "borlon"
  :sheep  | 0 => "khurga"
  :sheep  | 1 => "tölög"
  :cattle | 0 => "tugal"
  :cattle | 1 => "byaruu"
  :horses | 0 => "unaga"
  :horses | 1 => "daaga"
  _       | 2 => "shüdlen"
  _       | 3 => "khyazaalan"
  _       | 4 => "soyolon"
  _       | _ => "nas güitssen"
}

pub view CensusTable(species: Species) {
  live census = state.farm.stocks.at(species).census
  live rows = List.filled_by(age_count, age => Row {
    age,
    females: @census.females[age],
    males: @census.males[age],
  })

  live columns = [
    column("age", "Age in years", sortable: false),
    column("females", "Females", sortable: false),
    column("males", "Males", sortable: false),
  ]
  live table = data_table.table(@rows, row => "{row.age}", @columns)

  <section id="census" class="panel">
    <header>
      <h2>"Your {words.animals(@census.flock().heads(), species)}"</h2>
      <p>"As you count them in late autumn, after this year’s sales."</p>
    </header>
    <data_table.Table table={@table} label="{species.title} by age and sex" cards={false}>
      view cell(row, field) {
        age = words.age(row.age)
        if field == "age" {
          <span>"{age} " <small lang="mn-Latn">{age_name(species, row.age)}</small></span>
        } else {
          <Field
            name="stocks.{species.name}.census.{field}.{row.age}"
            label="{if field == "males" { "Males" } else { "Females" }} aged {age}"
            if_blank="0"
          />
        }
      }
    </data_table.Table>
  </section>
}
