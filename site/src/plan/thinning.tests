// The slider that sells before a severe winter, what Plan then shows, and how it's kept.
import test_tabs { BrowserTab, css, open_tab, role, wait }
import ../helpers {
  enter_under, indebted_notebook, ledger_of, numbers_in, offer_to_a_phone, open_thinned_by,
  open_with, saved_notebook, shelf, table_rows, ten_years_cash, thinning_slider, thousands_notebook,
  winter_kills,
}
import ../rules/animals { Species }
import ../rules/fixtures { pinched_farm }
import ../rules/notebooks { Notebook }

with test_tabs

// The percentage, and the line under the slider if there is one.
fn reading(tab: BrowserTab) -> List<Text> { tab.texts(css(".slider.thinning :is(b, small)")) }

test "20% sells 135 more head in year 4, which count as planned everywhere" {
  tab = open_tab("/")
  expect reading(tab) == ["0%"]
    and ten_years_cash(tab) == "₮407.5m"
    and winter_kills(tab) == "187 head"
  before = table_rows(tab, "sales")

  tab.type(thinning_slider, "20")
  expect reading(tab) == ["20%", "Sells 135 more head in the autumn of year 4."]
  expect ten_years_cash(tab) == "₮396.8m" and winter_kills(tab) == "114 head"
  sales = table_rows(tab, "sales")
  expect sales[..3] == before[..3] and sales.size == 10
  expect sales[3] == "4 | 166 | 143 | 6 | 4 | ₮46.0m | ₮65.5m"

  tab.click("Year 4")
  expect table_rows(tab, "ledger")[4..] == [
    "− Sold as planned | 166 | 143 | 6 | 4",
    "− Sold by force | 0 | 0 | 0 | 0",
    "= This autumn | 281 | 240 | 14 | 11",
  ]
  expect tab.texts(css(".sale :is(h3, h4)"))
    == ["Sell 166 goats", "Sell 143 sheep", "Sell 6 cattle", "Sell 4 horses"]
  expect tab.texts(css(".sale.species-goats .planned li"))
      .sum(line => line.cut(' ').0.to_int() else 0)
    == 166

  tab.click("Spreadsheet")
  goats = tab.downloads()[0].text().lines()[13].split(',').list()
  expect [0, 2, 7, 8, 11, 12].map(at => goats[at]) == ["4", "Goats", "166", "281", "11620000", "0"]
}

test "the sale moves with the severe winter" {
  tab = open_thinned_by(20)
  tab.click("Severe winter in year 2")
  expect reading(tab)[1] == "Sells 124 more head in the autumn of year 1."
  expect numbers_in(table_rows(tab, "sales")[0]) == [1, 194, 42, 9, 8]
  expect winter_kills(tab) == "152 head"

  tab.type(thinning_slider, "0")
  expect reading(tab) == ["0%"] and winter_kills(tab) == "227 head"
}

test "nothing is sold for a severe winter in year 1, or for none, and the line says why" {
  (button, cash, line) = each(
    (
      "Severe winter in year 1",
      "₮250.0m",
      "Nothing is sold for year 1’s winter, since today’s count comes after this autumn’s sales.",
    ),
    ("No severe winter", "₮463.4m", "Nothing is sold, since there’s no severe winter."),
  )
  tab = open_thinned_by(20)
  tab.click(button)
  expect reading(tab)[1] == line and ten_years_cash(tab) == cash
  expect tab.screen().contains("371 head are sold by force") == (button != "No severe winter")

  sales = table_rows(tab, "sales")
  tab.type(thinning_slider, "0")
  expect table_rows(tab, "sales") == sales
}

test "selling early takes the place of forced sales" {
  tab = open_with(Notebook { ..indebted_notebook(0), farm: pinched_farm(), dzud_year: 2 })
  tab.click("Year 1")
  for (percent, planned, forced) in [(0, 0, 23), (5, 9, 10), (10, 19, 0)] {
    tab.type(thinning_slider, "{percent}")
    goats = ledger_of(tab, :goats)
    expect (goats.planned, goats.forced) == (planned, forced)
  }
}

test "one autumn can have usual sales, thinning and forced sales" {
  tab = open_thinned_by(10)
  enter_under(tab, "Land and home", "Living costs each year", "90,000,000")
  tab.click(role(:tab, "Plan"))
  tab.click("Severe winter in year 2")
  tab.click("Year 1")
  expect reading(tab)[1] == "Sells 61 more head in the autumn of year 1."

  counts = Species.all.map(species => ledger_of(tab, species))
  expect counts.map(count => count.planned) == [155, 22, 7, 6]
  expect counts.map(count => count.forced) == [0, 0, 7, 10]
  expect counts.map(count => count.closing) == [347, 178, 12, 8]
  balance = tab.texts(css("#balance li"))
  expect balance.has("Balance −₮19.8m") and balance.has("Gone without ₮0.0m")
}

test "the line counts what's really sold, and says when protected stock holds some back" {
  // The usual sales leave 6,000 goats, and 1,500 of them are protected.
  tab = open_with(Notebook { ..thousands_notebook(), dzud_year: 2 })
  sold = "Sells 4,500 more head in the autumn of year 1."
  tab.type(thinning_slider, "75")
  expect reading(tab)[1] == sold
  tab.type(thinning_slider, "{each(76, 100)}")
  expect reading(tab)[1] == "{sold} Protected stock holds some back."
  goats = ledger_of(tab, :goats)
  expect (goats.planned, goats.forced, goats.closing) == (7500, 0, 1500)
}

test "100% leaves just the protected stock of every species" {
  tab = open_thinned_by(100)
  tab.click("Year 4")
  expect Species.all.map(species => ledger_of(tab, species).closing) == [88, 54, 7, 8]
  expect reading(tab)[1].starts_with("Sells {681 - 157} more head")
}

test "in a laptop's window, every slider and the line stay in view as the page scrolls" {
  set_time_limit(120s)
  height = each(610, 700)
  tab = open_thinned_by(100)
  tab.resize(1366, height)
  tab.click("Show the count for year 4")
  wait(2s)
  for part in tab.bounding_boxes(css(".controls :is(input, small)")) {
    expect 0.0 <= part.y and part.y + part.height <= F64(height)
  }
}

test "opening another plan sets the slider, and Undo brings the percentage back" {
  tab = open_thinned_by(20)
  tab.click("Open As we are")
  expect reading(tab) == ["0%"] and tab.value(thinning_slider) == "0"
  tab.click("Undo")
  expect tab.value(thinning_slider) == "20"
}

fn saved_thinning(tab: BrowserTab) -> List<Int> {
  saved_notebook(tab).plans.map(saved => Int(saved.plan.thinning))
}

test "thinning is saved, undone and backed up with its plan, and makes it the family's own" {
  tab = open_thinned_by(20)
  tab.click("Save changes")
  expect saved_thinning(tab) == [0, 0, 20] and tab.is_disabled("Save changes")
  tab.click("Undo")
  expect saved_thinning(tab) == [0, 0, 0] and tab.value(thinning_slider) == "20"

  tab.click("Save changes")
  tab.reload()
  expect saved_thinning(tab) == [0, 0, 20] and tab.value(thinning_slider) == "20"

  phone = offer_to_a_phone(tab)
  phone.click("Replace")
  expect saved_notebook(phone) == saved_notebook(tab)

  tab.click("Clear the animals")
  tab.click("Clear")
  tab.click(role(:tab, "Plan"))
  expect shelf(tab) == ["Sheep and hay"] and saved_thinning(tab) == [20]
}
