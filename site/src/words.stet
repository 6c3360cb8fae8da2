// How numbers are written on the page.
import ./rules/animals { Species }

// Sums of money are in millions of tögrög, to one decimal.
pub fn millions(amount: Int) -> Text {
  tenths = (amount.abs() + 50_000) / 100_000
  sign = if amount < 0 and tenths > 0 { "−" } else { "" }
  "{sign}₮{one_decimal(tenths)}m"
}

pub fn tonnes(kilograms: Int) -> Text { "{one_decimal((kilograms + 50) / 100)} t" }

pub fn animals(count: Int, species: Species) -> Text {
  "{count.with_commas()} {if count == 1 { species.one } else { species.many }}"
}

// Joins items as a sentence does: "a, b and c".
pub fn listed(items: [Text]) -> Text {
  last = items.last() else return ""
  if items.size == 1 { last } else { "{items[..items.size - 1].join(", ")} and {last}" }
}

fn one_decimal(tenths: Int) -> Text { "{(tenths / 10).with_commas()}.{tenths % 10}" }

expect millions(1_234_550_000) == "₮1,234.6m"
expect millions(-3_040_000) == "−₮3.0m"
expect millions(-40_000) == "₮0.0m"
expect tonnes(14_250) == "14.3 t"
expect (animals(1, :goats), animals(1200, :cattle)) == ("1 goat", "1,200 cattle")
expect (listed([]), listed(["a"]), listed(["a", "b", "c"])) == ("", "a", "a, b and c")
