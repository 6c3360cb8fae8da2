// Work that an earlier version of the page saved, in the browser or in a backup.
import json
import test_tabs { BrowserTab, css, role }
import ../helpers {
  download_backup, goat_notebook, move_by_keys, offer_to_a_phone, open_backup, open_with,
  storage_key, table_rows, ten_years_cash, thinning_slider,
}
import ../rules/finances { Finances }
import ../rules/notebooks { Notebook, example_notebook }

with test_tabs

// The example family, as the page saved it before it had savings and debt, and before thinning.
const before_finances: [u8] = embed "saved_before_finances.json"
const before_thinning: [u8] = embed "saved_before_thinning.json"

fn open_older_work(older_work: [u8], is_backup: Bool) -> BrowserTab {
  tab = open_with(goat_notebook())
  if is_backup {
    open_backup(tab, older_work)
    tab.click("Replace")
  } else {
    tab.store(:local, storage_key, older_work.utf8_lossy())
  }

  tab.reload()
  tab
}

test "older work keeps every figure and plan, has no savings or credit, and is still made up" {
  tab = open_older_work(before_finances, each(true, false))
  expect tab.count(role(:alert)) == 0 and tab.is_visible("enter your own herd")

  var expected = example_notebook()
  expected.farm.finances = Finances {
    savings: 0,
    debt: 0,
    most_owed: 0,
    interest: 0,
    forced_price: 100,
    sale_order: [:horses, :cattle, :sheep, :goats],
  }

  expect json.decode<Notebook>(download_backup(tab)) == expected
}

test "all six money figures can be changed in older work, and outlast a reload and a backup" {
  set_time_limit(120s)
  tab = open_older_work(before_finances, false)
  labels = [
    "Savings today",
    "Debt today",
    "The most you can owe",
    "Interest a year",
    "A forced sale fetches",
  ]
  for name in ["Your herd", "Land and home"] { tab.click(name) }
  for at, label in labels { tab.type(label, "{at + 1}") }
  move_by_keys(tab, "Sheep", ["up"])
  tab.reload()

  phone = offer_to_a_phone(tab)
  phone.click("Replace")
  for one in [tab, phone] {
    one.click("Land and home")
    expect labels.map(label => one.value(label)) == ["1", "2", "3", "4", "5"]
    expect one.texts(css(".sale-order .species")) == ["Horses", "Sheep", "Cattle", "Goats"]
  }
}

test "older work has the same cash, and a balance that starts from nothing" {
  tab = open_older_work(before_finances, each(true, false))
  tab.click("Year 10")
  expect ten_years_cash(tab) == "₮407.5m"
  expect tab.texts(css("#balance li"))[0] == "Balance ₮127.5m"

  tab.click("Severe winter in year 1")
  expect table_rows(tab, "sales")[1] == "Forced | 0 | 39 | 7 | 11 | ₮19.1m | "
  expect tab.texts(css("#balance li"))[0] == "Balance ₮0.1m"
}

test "work from before thinning keeps every figure and plan, and each plan is at 0%" {
  tab = open_older_work(before_thinning, each(true, false))
  expect tab.count(role(:alert)) == 0 and tab.is_visible("enter your own herd")
  expect tab.value(thinning_slider) == "0" and ten_years_cash(tab) == "₮407.5m"

  notebook = json.decode<Notebook>(download_backup(tab))
  expect notebook == example_notebook()
  expect notebook.plans.map(saved => Int(saved.plan.thinning)) == [0, 0, 0]
}
