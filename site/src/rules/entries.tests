import ./fixtures { goat_farm }

fn entered(name: Str, typed: Str) -> Farm {
  var farm = goat_farm
  enter_figure(edit farm, name, typed)
  farm
}

test "an entry changes its own figure and no other" {
  var expected = goat_farm
  expected.stocks.sheep.census.males[2] = 7
  expect entered("stocks.sheep.census.males.2", " 7 ") == expected
}

test "thousands may be marked, and a decimal may have a comma" {
  expect entered("living_costs", each("1,200,000", "1 200 000", "1200000")).living_costs
    == 1_200_000
  expect entered("land.dzud_hay_multiple", each("2.5", "2,5")).land.dzud_hay_multiple == 2.5
  expect figure_texts(goat_farm).get("living_costs") == "12,000,000"
}

test "what isn't a figure is refused, with the reason" {
  expect entered(
    "stocks.goats.household_use",
    each("2.5", "2,5", "0,500", "many", ""),
  ) fails Refused { reason: "Enter a whole number." }
  expect entered("stocks.goats.household_use", each("-1", "10,000")) fails Refused {
    reason: "Enter a whole number from 0 to 9,999.",
  }

  expect entered("stocks.goats.feeding.grazing_grown", "0.85") fails Refused {
    reason: "Enter a number, with one decimal at most.",
  }

  expect entered("stocks.goats.breeding.age", "0") fails Refused {
    reason: "Enter an age from 1 to 5.",
  }
}

test "a stray space or comma doesn't turn an entry into a far larger number" {
  expect entered("stocks.goats.feeding.grazing_grown", "0 9") fails Refused { .. }
  expect entered("stocks.goats.census.females.1", "20 30") fails Refused { .. }
  expect entered("land.hay_cut", ",500") fails Refused { .. }
  expect entered("stocks.goats.trade.upkeep", "1 200,500") fails Refused { .. }
}

test "an entry with marks in it is taken only if that's how its number is written" {
  pieces: List<Text> = ["", "0", "7", "25", "000", "500", "1200"]
  (first, second, third) = (each(pieces), each(pieces[1..]), each("", ",500", " 500", ".5"))
  typed = "{first}{each(",", " ")}{second}{third}".trim()
  digits = typed.replace(",", "").replace(" ", "")
  written = digits.to_int()?.with_commas() else ""

  if typed == digits { return }
  if typed == written or typed == written.replace(",", " ") {
    expect entered("living_costs", typed).living_costs == digits.to_int()
  } else {
    expect entered("living_costs", typed) fails Refused { .. }
  }
}

test "zeros may follow the decimal of any figure that has one, and nothing else may" {
  names = figure_texts(goat_farm).filter((_, text) => text.has('.')).keys()
  expect names.size == 9

  (name, number) = (each(names), each("1.0", "2.5", "10.0", "19.9"))
  typed = number.replace(".", each(".", ",")) + each("0", "00", "0000")
  expect figure_texts(entered(name, typed)).get(name) == number
  for ending in ["5", ".0", ",000"] { expect entered(name, typed + ending) fails Refused { .. } }
}

test "no whole figure takes a decimal point, even with only zeros after it" {
  for name, text in figure_texts(goat_farm) {
    if text.has('.') { continue }
    for typed in ["1.0", "1,00", "1.000"] { expect entered(name, typed) fails Refused { .. } }
  }
}

test "any farm's figures can be entered again as they're shown" (farm: Farm, pick: u8) {
  texts = figure_texts(farm)
  names = texts.keys()
    .filter(key => not key.ends_with("census.males") and not key.ends_with("census.females"))
  name = names[Int(pick) % names.size]
  var again = farm
  enter_figure(edit again, name, texts.get(name) else "")
  expect again == farm
}
