// A plan's ten years as a spreadsheet, with a row for each species in each year.
import csv
import ./animals { Species }
import ./forecasts { Year }
import ./outlooks { Outlook }

const headings: List<Text> = [
  "Year", "Winter", "Species", "Last autumn", "Born", "Died", "Household", "Sold", "This autumn",
  "Fiber (MNT)", "Milk (MNT)", "Sales (MNT)", "Of which forced",
]

pub fn spreadsheet(outlook: Outlook) -> Text {
  var sheet = csv.Writer.for_people(',')
  sheet.write_row(headings)
  for year in outlook.years {
    for species in Species.all { sheet.write_row(row(year, species)) }
  }

  sheet.take_text()
}

fn row(year: Year, species: Species) -> List<Text> {
  (flock, earnings) = (year.flocks.at(species), year.cash.earnings.at(species))
  numbers: List<Int> = [
    flock.opening.heads(),
    flock.born,
    flock.died.heads(),
    flock.eaten.heads(),
    flock.heads_sold(),
    flock.closing.heads(),
    earnings.fiber,
    earnings.milk,
    earnings.sales + earnings.forced_sales,
    flock.forced.heads(),
  ]
  names: List<Text> = [
    "{year.number}",
    if year.winter == :dzud { "severe" } else { "ordinary" },
    species.title,
  ]
  names + numbers.map(number => "{number}")
}
