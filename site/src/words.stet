// How numbers are written on the page.
import ./rules/animals { Species }
import ./rules/flocks { oldest_age }
import ./rules/forecasts { Herd }
import ./rules/plans { YearNumber }

// Sums of money are in millions of tögrög, to one decimal.
pub fn millions(amount: Int) -> Text {
  tenths = (amount.abs() + 50_000) / 100_000
  sign = if amount < 0 and tenths > 0 { "−" } else { "" }
  "{sign}₮{one_decimal(tenths)}m"
}

// For a sum that matters however small it is, and so mustn't be rounded to nothing.
pub fn shortfall(amount: Int) -> Text {
  if 0 < amount < 50_000 { "₮{amount.with_commas()}" } else { millions(amount) }
}

pub fn tonnes(kilograms: Int) -> Text { "{one_decimal((kilograms + 50) / 100)} t" }

pub fn animals(count: Int, species: Species) -> Text {
  "{count.with_commas()} {if count == 1 { species.one } else { species.many }}"
}

// Such as "155 goats, 0 sheep, 1 head of cattle and 8 horses".
pub fn herd(flocks: Herd) -> Text {
  listed(Species.all.map(species => animals(flocks.at(species).heads(), species)))
}

// Joins items as a sentence does: "a, b and c".
pub fn listed(items: [Text]) -> Text {
  last = items.last() else return ""
  if items.size == 1 { last } else { "{items[..items.size - 1].join(", ")} and {last}" }
}

// Names years that are in order. A run of three or more is shortened, as in "years 1 and 5–8".
pub fn years(numbers: [YearNumber]) -> Text {
  var runs = List<Text>(), start = 0
  for at, number in numbers {
    if numbers.get(at + 1) is some(next) and next == number + 1 { continue }
    run = numbers[start..at + 1]
    if run.size >= 3 {
      runs.push("{run[0]}–{number}")
    } else {
      runs.append(run.map(year => "{year}"))
    }

    start = at + 1
  }

  "{if numbers.size == 1 { "year" } else { "years" }} {listed(runs)}"
}

pub fn age(years_old: Int) -> Text {
  if years_old == 0 {
    "under 1"
  } else if years_old == oldest_age {
    "{oldest_age}+"
  } else {
    "{years_old}"
  }
}

fn one_decimal(tenths: Int) -> Text { "{(tenths / 10).with_commas()}.{tenths % 10}" }

expect millions(1_234_550_000) == "₮1,234.6m"
expect millions(-3_040_000) == "−₮3.0m"
expect millions(-40_000) == "₮0.0m"
expect [0, 1, 49_999, 50_000].map(shortfall) == ["₮0.0m", "₮1", "₮49,999", "₮0.1m"]
expect tonnes(14_250) == "14.3 t"
expect (animals(1, :goats), animals(1200, :cattle)) == ("1 goat", "1,200 cattle")
expect (listed([]), listed(["a"]), listed(["a", "b", "c"])) == ("", "a", "a, b and c")

expect (years([4]), years([4, 5]), years([1, 5, 6, 7, 8]))
  == ("year 4", "years 4 and 5", "years 1 and 5–8")

expect (age(0), age(1), age(5)) == ("under 1", "1", "5+")
