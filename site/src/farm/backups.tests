import test_tabs { BrowserTab, css, open_tab, role }
import ../helpers {
  download_backup, goat_notebook, move_by_keys, offer_to_a_phone, open_backup, open_thinned_by,
  open_with, save_as, saved_notebook, storage_key, table_rows, ten_years_cash, thinning_slider,
}
import ../rules/animals { Species }
import ../rules/farms { Census }
import ../rules/finances { Finances }

with test_tabs

fn summary(tab: BrowserTab) -> Text { tab.texts(css("#summary h2"))[0] }

test "a backup carries the farm to another browser" {
  phone = offer_to_a_phone(open_with(goat_notebook()))
  expect summary(phone) == "604 animals, on 100% of the pasture"
  phone.click("Replace")
  expect summary(phone) == "140 animals, on 53% of the pasture"
}

test "a backup has the plans and the severe winter too, and Cancel opens none of it" {
  var notebook = example_notebook()
  notebook.save_as("Хоёр дахь")
  (notebook.draft.hay_bought, notebook.dzud_year) = (17, 9)
  home = open_with(notebook)
  backup = download_backup(home)

  home.store(:local, storage_key, json.encode(goat_notebook()))
  open_backup(home, backup)
  home.click("Cancel")
  expect saved_notebook(home) == goat_notebook()

  open_backup(home, backup)
  home.click("Replace")
  expect saved_notebook(home) == notebook
}

test "clearing takes the animals, household use, savings, debt and example plans, and no more" {
  tab = open_tab("/")
  tab.click("Your herd")
  tab.click("Land and home")
  tab.type("Debt today", "3,000,000")
  tab.click("Clear the animals")
  tab.click("Clear")

  var expected = example_notebook()
  (expected.farm.finances.savings, expected.farm.finances.debt) = (0, 0)
  for species in Species.all {
    expected.farm.stocks.at(species).census = Census { females: [0; 6], males: [0; 6] }
    expected.farm.stocks.at(species).household_use = 0
  }

  expect saved_notebook(tab) == Notebook { ..expected, plans: [], opened: none }
}

test "clearing keeps the family's own plans, and charges it for no meat" {
  tab = open_tab("/")
  tab.click("Open More cashmere")
  tab.type("Hay to buy each year", "5")
  tab.click("Save changes")
  tab.type("Hay to buy each year", "6")
  save_as(tab, "Mine")

  before = saved_notebook(tab)
  tab.click("Your herd")
  tab.click("Clear the animals")
  expect tab.is_visible(
    "Every count, all household use, the savings and the debt go to 0, ready for your own, and the example’s plans are removed unless you’ve changed them. Your other plans, the other figures and the sliders stay."
  )
  tab.click("Cancel")
  expect saved_notebook(tab) == before

  tab.click("Clear the animals")
  tab.click("Clear")
  for species in Species.all.reversed() {
    tab.click(role(:tab, species.title))
    expect tab.value("Household use each year") == "0"
  }

  tab.type("Females aged 2", "200")
  tab.type("Males aged 2", "10")
  tab.click(role(:tab, "Plan"))
  expect tab.texts(css("#shelf .plans button")) == ["More cashmere", "Mine"]
  expect tab.value("Hay to buy each year") == "6"
  expect tab.has_text(css("#warnings"), "You have no sheep")
  expect not tab.has_text(css("#warnings"), "household")

  // The costs are 210 goats' upkeep at 9,000, and 6 tonnes at 380,000.
  tab.click("Year 1")
  expect tab.texts(css("#cash li")).has("Costs −₮4.2m")
}

test "a file that isn't a backup, or has a part of an animal, changes nothing" {
  tab = open_with(goat_notebook())
  saved = tab.stored(:local, storage_key) else ""
  open_backup(tab, each("hello", saved.replace("[20,20,", "[20.5,20,")).bytes)
  expect tab.is_visible("That file isn’t a backup from this page, so nothing was changed.")
  expect tab.stored(:local, storage_key) == saved
}

test "clearing the animals and going back to the example both ask first" {
  tab = open_with(goat_notebook())
  tab.click("Your herd")
  tab.click("Clear the animals")
  tab.press("escape")
  expect summary(tab) == "140 animals, on 53% of the pasture"

  tab.click("Clear the animals")
  tab.click("Clear")
  expect summary(tab) == "0 animals, on 0% of the pasture" and tab.value("Breeding age") == "2"

  tab.click("Back to the example")
  tab.click("Replace")
  expect summary(tab) == "604 animals, on 100% of the pasture"
}

test "the page says so when what it saved can't be read" {
  tab = open_tab("/")
  expect tab.count(role(:alert)) == 0
  tab.store(:local, storage_key, "damaged")
  tab.reload()
  expect tab.texts(role(:alert))
    == ["What was saved in this browser can’t be read, so this is the example family."]
}

// The example family, as the page saved it before it had savings and debt, and before thinning.
const before_finances: [u8] = embed "saved_before_finances.json"
const before_thinning: [u8] = embed "saved_before_thinning.json"

fn open_older_work(older_work: [u8], is_backup: Bool) -> BrowserTab {
  tab = open_with(goat_notebook())
  if is_backup {
    open_backup(tab, older_work)
    tab.click("Replace")
  } else {
    tab.store(:local, storage_key, older_work.utf8_lossy())
  }

  tab.reload()
  tab
}

test "older work keeps every figure and plan, has no savings or credit, and is still made up" {
  tab = open_older_work(before_finances, each(true, false))
  expect tab.count(role(:alert)) == 0 and tab.is_visible("enter your own herd")

  var expected = example_notebook()
  expected.farm.finances = Finances {
    savings: 0,
    debt: 0,
    most_owed: 0,
    interest: 0,
    forced_price: 100,
    sale_order: [:horses, :cattle, :sheep, :goats],
  }

  expect json.decode<Notebook>(download_backup(tab)) == expected
}

test "all six money figures can be changed in older work, and outlast a reload and a backup" {
  set_time_limit(120s)
  tab = open_older_work(before_finances, false)
  labels = [
    "Savings today",
    "Debt today",
    "The most you can owe",
    "Interest a year",
    "A forced sale fetches",
  ]
  for name in ["Your herd", "Land and home"] { tab.click(name) }
  for at, label in labels { tab.type(label, "{at + 1}") }
  move_by_keys(tab, "Sheep", ["up"])
  tab.reload()

  phone = offer_to_a_phone(tab)
  phone.click("Replace")
  for one in [tab, phone] {
    one.click("Land and home")
    expect labels.map(label => one.value(label)) == ["1", "2", "3", "4", "5"]
    expect one.texts(css(".sale-order .species")) == ["Horses", "Sheep", "Cattle", "Goats"]
  }
}

test "a backup whose order of forced sales doesn't have each species once isn't read" {
  text = json.encode(example_notebook())
  order = each(`["horses","horses","sheep","goats"]`, `["horses","cattle","sheep"]`, "[]")
  expect json.try_decode<Notebook>(text.replace(`["horses","cattle","sheep","goats"]`, order))
    is none
}

test "older work has the same cash, and a balance that starts from nothing" {
  tab = open_older_work(before_finances, each(true, false))
  tab.click("Year 10")
  expect ten_years_cash(tab) == "₮407.5m"
  expect tab.texts(css("#balance li"))[0] == "Balance ₮127.5m"

  tab.click("Severe winter in year 1")
  expect table_rows(tab, "sales")[1] == "Forced | 0 | 39 | 7 | 11 | ₮19.1m | "
  expect tab.texts(css("#balance li"))[0] == "Balance ₮0.1m"
}

test "work from before thinning keeps every figure and plan, and each plan is at 0%" {
  tab = open_older_work(before_thinning, each(true, false))
  expect tab.count(role(:alert)) == 0 and tab.is_visible("enter your own herd")
  expect tab.value(thinning_slider) == "0" and ten_years_cash(tab) == "₮407.5m"

  notebook = json.decode<Notebook>(download_backup(tab))
  expect notebook == example_notebook()
  expect notebook.plans.map(saved => Int(saved.plan.thinning)) == [0, 0, 0]
}

fn saved_thinning(tab: BrowserTab) -> List<Int> {
  saved_notebook(tab).plans.map(saved => Int(saved.plan.thinning))
}

test "thinning is saved, undone and backed up with its plan, and makes it the family's own" {
  tab = open_thinned_by(20)
  tab.click("Save changes")
  expect saved_thinning(tab) == [0, 0, 20] and tab.is_disabled("Save changes")
  tab.click("Undo")
  expect saved_thinning(tab) == [0, 0, 0] and tab.value(thinning_slider) == "20"

  tab.click("Save changes")
  tab.reload()
  expect saved_thinning(tab) == [0, 0, 20] and tab.value(thinning_slider) == "20"

  phone = offer_to_a_phone(tab)
  phone.click("Replace")
  expect saved_notebook(phone) == saved_notebook(tab)

  tab.click("Clear the animals")
  tab.click("Clear")
  tab.click(role(:tab, "Plan"))
  expect tab.texts(css("#shelf .plans button")) == ["Sheep and hay"] and saved_thinning(tab) == [20]
}

test "a backup whose thinning isn't a whole percentage isn't read" {
  var notebook = example_notebook()
  notebook.draft.thinning = 20
  text = json.encode(notebook).replace(`"thinning":20`, `"thinning":` + each("-1", "101", "20.5"))
  expect json.try_decode<Notebook>(text) is none
}
