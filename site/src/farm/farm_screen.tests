import test_tabs { BrowserTab, css, open_tab, role }
import ../helpers { LedgerColumn, enter, goat_notebook, ledger_of, open_with, saved_notebook }
import ../rules/animals { Species }
import ../rules/example { example_farm }
import ../rules/farms { Census, Farm }

with test_tabs

fn open_figures() -> BrowserTab {
  tab = open_with(goat_notebook())
  tab.click("Your herd")
  tab
}

fn saved_farm(tab: BrowserTab) -> Farm { saved_notebook(tab).farm }

test "animals that are entered are counted, and the plan uses them" {
  tab = open_figures()
  expect tab.is_visible("140 animals, on 53% of the pasture")
  enter(tab, "Females aged 5+", "30")
  enter(tab, "Males aged under 1", "")
  expect tab.value("Males aged under 1") == "0"
  expect tab.is_visible("Your 140 goats") and tab.is_visible("140 animals, on 58% of the pasture")

  // This entry is never confirmed, but leaving the screen saves it.
  tab.type("Breeding age", "5")
  tab.click("Plan")
  expect saved_farm(tab).stocks.goats.breeding.age == 5

  // No male is five, so nothing is born.
  expect ledger_of(tab, :goats) == LedgerColumn {
    opening: 140,
    born: 0,
    died: 14,
    eaten: 6,
    planned: 0,
    forced: 0,
    closing: 120,
  }
}

test "a mistake stays in its field with the reason, and isn't saved" {
  tab = open_figures()
  enter(tab, "Females aged 2", "2.5")
  expect tab.texts(role(:alert)) == ["Enter a whole number. It’s still 20."]
  expect tab.value("Females aged 2") == "2.5" and saved_farm(tab) == goat_notebook().farm

  enter(tab, "Females aged 2", "20")
  expect tab.count(role(:alert)) == 0
}

test "a zero after the one decimal is taken, but not a second decimal, nor any in a price" {
  tab = open_figures()
  enter(tab, "A grown animal grazes", each("0.90", "0,90"))
  expect tab.texts(role(:alert)) == [] and tab.value("A grown animal grazes") == "0.9"

  enter(tab, "A grown animal grazes", "0.95")
  enter(tab, "Cashmere price", "150.000")
  expect tab.texts(role(:alert)) == [
    "Enter a number, with one decimal at most. It’s still 0.9.",
    "Enter a whole number. It’s still 200,000.",
  ]
}

test "a mistake about goats isn't shown among the sheep" {
  tab = open_figures()
  enter(tab, "Severe winter, no hay", "120")
  expect tab.texts(role(:alert)) == ["Enter a whole number from 0 to 100. It’s still 70."]
  tab.click("Sheep")
  expect tab.count(role(:alert)) == 0 and tab.value("Severe winter, no hay") == "70"
}

test "a figure that's refused as the person goes on to the plan is reported there" {
  tab = open_figures()
  tab.type("Cashmere price", "150.000")
  tab.click("Plan")
  expect tab.texts(css("[role=alert] span"))
    == ["Goats, Cashmere price: “150.000” wasn’t accepted, so the plans still use 200,000."]
}

test "the old figure can be kept in place of a mistake" {
  tab = open_figures()
  tab.click("Land and home")
  enter(tab, "Hay price", "")
  tab.click("Compare")
  expect tab.is_visible("Hay price: a blank wasn’t accepted, so the plans still use 300,000.")
  tab.click("Keep 300,000")
  expect tab.count(role(:alert)) == 0
  tab.click("Your herd")
  expect tab.value("Hay price") == "300,000"
}

test "a mistake goes when another tab enters its figure, and the others stay" {
  first = open_figures()
  enter(first, "Females aged 2", "2.5")
  enter(first, "Males aged 2", "many")
  second = open_tab("/")
  second.click("Your herd")
  enter(second, "Females aged 2", "25")
  expect (first.value("Females aged 2"), first.value("Males aged 2")) == ("25", "many")
}

test "going back to the example drops a mistake, even if its figure stays the same" {
  tab = open_tab("/")
  tab.click("Your herd")
  enter(tab, "Upkeep", "9.000")
  tab.click("Back to the example")
  tab.click("Replace")
  expect tab.value("Upkeep") == "9,000" and tab.count(role(:alert)) == 0
}

test "a mistake doesn't come back when its figure does" {
  tab = open_tab("/")
  tab.click("Your herd")
  enter(tab, "Females aged 2", "2.5")
  for button in ["Clear the animals", "Clear", "Back to the example", "Replace"] {
    tab.click(button)
  }

  expect tab.value("Females aged 2") == "56" and tab.count(role(:alert)) == 0
}

// Three fields on different tabs. The first two have the same label.
table Place | topic: Str      | label: Str          | saved: Str {
  goats     | "Goats"         | "Females aged 2"    | "20"
  sheep     | "Sheep"         | "Females aged 2"    | "0"
  land      | "Land and home" | "The pasture feeds" | "200"
}

data Entry { place: Place, is_number: Bool, presses_enter: Bool }
type Entries = List<Entry> where it.size <= 6

test "the last thing typed in each field is either used or reported" (entries: Entries) {
  set_time_limit(120s)
  tab = open_figures()
  var typed = Map.of(Place.all, place => (place, Text(place.saved)))
  for at, entry in entries {
    text = if entry.is_number { "{31 + at}" } else { "{31 + at} or so" }
    typed[entry.place] = copy text
    tab.click(role(:tab, entry.place.topic))
    tab.type(entry.place.label, text)
    if entry.presses_enter { tab.press("enter") }
  }

  refused = typed.values().filter(text => text.to_int() is none)
  for screen in ["Plan", "Compare"] {
    tab.click(role(:tab, screen))
    alerts = tab.texts(role(:alert))
    expect alerts.size == refused.size
    for text in refused { expect alerts.any(alert => alert.contains(text)) }
  }

  tab.click("Your herd")
  for place, text in typed {
    tab.click(role(:tab, place.topic))
    expect tab.value(place.label) == text
    expect tab.count(role(:alert)) == (if refused.has(text) { 1 } else { 0 })
  }
}

test "each of a species' fields sets the figure that it names" {
  tab = open_figures()
  tab.click("Sheep")
  labels = [
    "Breeding age", "Protected females", "Protected males", "Household use each year",
    "A grown animal grazes", "A young animal grazes", "Hay a head, ordinary winter",
    "Young raised by 100 mothers", "The same, after a severe winter",
    "Ordinary winter, full hay", "Ordinary winter, no hay", "Severe winter, full hay",
    "Severe winter, no hay", "Further loss in a first winter", "Wool from each animal",
    "Wool price",
    "Milk from each mother", "Milk price", "A grown animal sells for", "A young animal sells for",
    "Upkeep",
  ]
  for at, label in labels { enter(tab, label, "{at + 1}") }
  tab.click("We borrow a sire when we have none")

  sheep = saved_farm(tab).stocks.sheep
  (feeding, breeding, losses, trade) = (sheep.feeding, sheep.breeding, sheep.losses, sheep.trade)
  expect (breeding.age, sheep.protected.females, sheep.protected.males, sheep.household_use)
    == (1, 2, 3, 4)
  expect feeding.grazing_grown == 5.0
    and feeding.grazing_young == 6.0
    and feeding.hay_kilograms == 7
  expect (breeding.rate, breeding.rate_after_dzud, breeding.borrows_sire) == (8, 9, true)
  expect (losses.ordinary_fed, losses.ordinary_unfed, losses.dzud_fed, losses.dzud_unfed)
    == (10, 11, 12, 13)
  expect (losses.first_winter, trade.fiber_grams, trade.fiber_price, trade.milk_liters)
    == (14, 15, 16, 17)
  expect (trade.milk_price, trade.grown_price, trade.young_price, trade.upkeep) == (18, 19, 20, 21)
  expect saved_farm(tab).stocks.goats == goat_notebook().farm.stocks.goats
}

test "each cell of the count sets its own species, age and sex" {
  species = each(Species.all)
  tab = open_tab("/")
  tab.click("Your herd")
  tab.click(role(:tab, species.title))
  for at, age in ["under 1", "1", "2", "3", "4", "5+"] {
    enter(tab, "Females aged {age}", "{101 + at}")
    enter(tab, "Males aged {age}", "{201 + at}")
  }

  var expected = example_farm
  expected.stocks.at(species).census = Census {
    females: [101, 102, 103, 104, 105, 106],
    males: [201, 202, 203, 204, 205, 206],
  }

  expect saved_farm(tab) == expected
  expect tab.is_visible("Your 1,842 {species.many}")
  expect tab.is_checked("We borrow a sire when we have none") == (species == :cattle)
}

test "each of the land's fields sets the figure that it names" {
  tab = open_figures()
  tab.click("Land and home")
  labels = [
    "The pasture feeds", "Hay you cut each year", "The most you can buy", "Hay price",
    "Leftover hay that keeps a year", "A severe winter takes the hay of", "Living costs each year",
  ]
  for at, label in labels { enter(tab, label, "{at + 11}") }

  farm = saved_farm(tab)
  expect (farm.land.pasture, farm.land.hay_cut, farm.land.hay_for_sale, farm.land.hay_price)
    == (11, 12, 13, 14)
  expect farm.land.hay_that_keeps == 15
    and farm.land.dzud_hay_multiple == 16.0
    and farm.living_costs == 17
}

const money_labels: List<Text> = [
  "Savings today",
  "Debt today",
  "The most you can owe",
  "Interest a year",
  "A forced sale fetches",
]

test "the example's savings and debt are shown, and each field sets the figure that it names" {
  tab = open_tab("/")
  tab.click("Your herd")
  tab.click("Land and home")
  expect money_labels.map(label => tab.value(label))
    == ["10,000,000", "0", "20,000,000", "24", "70"]

  for at, label in money_labels { enter(tab, label, "{at + 11}") }
  money = saved_farm(tab).finances
  expect (money.savings, money.debt, money.most_owed, money.interest, money.forced_price)
    == (11, 12, 13, 14, 15)
}

test "each field for savings and debt takes its largest figure, and refuses one more" {
  tab = open_figures()
  tab.click("Land and home")
  for at, most in [1_000_000_000, 1_000_000_000, 1_000_000_000, 60, 100] {
    enter(tab, money_labels[at], "{most}")
    enter(tab, money_labels[at], "{most + 1}")
    expect tab.texts(role(:alert))[at]
      == "Enter a whole number from 0 to {most.with_commas()}. It’s still {most.with_commas()}."
  }
}

test "two tabs can enter figures in turn, and neither undoes the other" {
  first = open_figures()
  second = open_tab("/")
  second.click("Your herd")
  first.type("Females aged 1", "31")
  enter(second, "Males aged 1", "32")
  first.press("enter")
  for tab in [first, second] {
    expect (tab.value("Females aged 1"), tab.value("Males aged 1")) == ("31", "32")
  }
}
