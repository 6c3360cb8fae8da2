import test_tabs { BrowserTab, css, open_tab, role }
import ./helpers {
  column_of, goat_notebook, ledger_of, open_with, save_as, storage_key, table_rows, ten_years_cash,
}
import ./rules/animals { Species }
import ./rules/farms { Census, Farm }
import ./rules/fixtures { goat_plan, largest_farm, ruined_farm, still_farm }
import ./rules/notebooks { Notebook, longest_name }
import ./rules/outlooks { outlook_for }
import ./rules/plans { Plan }
import ./words

with test_tabs

test "the example says that it's made up, until a figure is changed" {
  tab = open_tab("/")
  tab.click("enter your own herd")
  tab.type("Females aged 1", "5")
  tab.click("How it works")
  expect tab.is_visible("How a year is worked out") and not tab.is_visible("enter your own herd")
}

test "the example in README.md runs as it's shown" {
  tab = open_tab("/")
  tab.type("Share for goats", "30")
  tab.type("Share for sheep", "46")
  tab.click("Year 1")
  expect Species.all.map(species => ledger_of(tab, species).opening) == [400, 160, 22, 22]
  expect tab.texts(css(".sale h3"))
    == ["Sell 141 goats", "Sell no sheep", "Sell 5 cattle", "Sell 4 horses"]
  expect tab.texts(css(".sale.species-horses li")) == ["1 male aged 5+", "3 females aged 5+"]

  save_as(tab, "More sheep")
  tab.click("Compare")
  for (heading, old_plan, new_plan) in [
    ("Plan", "Sheep and hay", "More sheep"),
    ("Cash in ten years", "₮407.5m", "₮372.8m"),
    ("Severe winter kills", "187", "149*"),
    ("Herd at the end", "₮89.3m", "₮96.9m*"),
    ("Cash and herd", "₮496.8m*", "₮469.7m"),
  ] {
    expect column_of(tab, heading)[2..] == [old_plan, new_plan]
  }
}

test "the page says so when what it saved can't be read" {
  tab = open_tab("/")
  expect tab.count(role(:alert)) == 0
  tab.store(:local, storage_key, "damaged")
  tab.reload()
  expect tab.texts(role(:alert))
    == ["What was saved in this browser can’t be read, so this is the example family."]
}

test "the guide says what a species with no hay loses, and how far losses can go" {
  tab = open_tab("/")
  tab.click("How it works")
  winter = tab.texts(css("article ol li"))[0]
  expect winter.contains("A species whose hay figure is 0 loses animals at its “no hay” figures")
  expect winter.contains("However small the pasture, losses never pass your “no hay” figure")
}

test "the guide explains the balance, forced sales and going without" {
  tab = open_tab("/")
  tab.click("How it works")
  for words_used in [
    "one balance",
    "Interest is charged",
    "sold by force",
    "goes without",
    "never marked best",
  ] {
    expect tab.has_text(css("#money"), words_used)
  }
}

test "the guide explains selling before a severe winter, and that it trusts the forecast" {
  tab = open_tab("/")
  tab.click("How it works")
  for words_used in ["remaining head", "Protected stock stays", "takes the forecast to be right"] {
    expect tab.has_text(css("#thinning"), words_used)
  }
}

test "every screen fits a phone" {
  set_time_limit(120s)
  tab = open_tab("/")
  tab.click("Severe winter in year {each(5, 1)}")  // The early one brings forced sales.
  tab.resize(360, 740)
  for screen in Screen.all {
    tab.click(role(:tab, screen.title))
    expect not tab.overflows_horizontally(css("html"))
  }
}

test "the longest names fit a phone, and leave room for the figures beside them" {
  set_time_limit(120s)
  var notebook = goat_notebook()
  notebook.farm.land.pasture = each(200, 10)  // On the smaller pasture, each is said to overgraze.
  for piece in ["W", "Ж", "Хонь өвс. ", "a b "] {
    notebook.save_as(piece.repeat(longest_name / piece.char_count()))
  }

  tab = open_with(notebook)
  tab.resize(360, 740)
  for screen in [Screen.plan, Screen.compare] {
    tab.click(role(:tab, screen.title))
    expect not tab.overflows_horizontally(css("html"))
  }

  // The names stay put while the figures scroll, so they mustn't take more than half the screen.
  for name in tab.bounding_boxes(css("tbody tr > :first-child")) { expect name.width <= 180.0 }
}

test "every screen can be drawn with no animals at all" {
  var notebook = goat_notebook()
  notebook.farm.clear_animals()
  notebook.dzud_year = 1
  tab = open_with(notebook)
  expect tab.is_visible(
    "The severe winter kills 0 of 0 animals. They have 100% of the hay they need."
  )
  for screen in Screen.all { tab.click(role(:tab, screen.title)) }
}

// The focus is lost if nothing has it, or if it has fallen back to the whole screen.
fn has_kept_its_place(tab: BrowserTab) -> Bool {
  tab.count(css(":focus:not(:disabled, [role=tabpanel])")) == 1
}

test "no button that's pressed by keyboard drops the focus" {
  set_time_limit(120s)
  tab = open_tab("/")

  // An unsaved plan and a refused figure each bring a button of their own.
  tab.type("Share for goats", "20")
  tab.click("Your herd")
  tab.type("Upkeep", "much")

  // The last of a screen's buttons is pressed first, so that each is still there at its turn.
  (screen, last) = each(
    ("Your herd", "Back to the example"),
    ("Plan", "Show the count for year 10"),
    ("Compare", "Horses"),
  )
  tab.click(role(:tab, screen))
  tab.focus(last)
  while tab.count(css(".masthead :focus")) == 0 {
    if tab.count(css("button:focus")) == 1 {
      tab.press("enter")
      if tab.count(role(:dialog)) + tab.count(role(:menu)) > 0 { tab.press("escape") }
      expect has_kept_its_place(tab)
    }

    tab.press("shift+tab")
  }
}

test "a button that goes away once it's pressed doesn't drop the focus" {
  tab = open_tab("/")
  button = each("enter your own herd", "Delete")
  if button == "Delete" { tab.click("More for this plan") }
  tab.focus(button)
  tab.press("enter")
  expect has_kept_its_place(tab)
}

test "clicking and typing at random breaks nothing" {
  set_time_limit(120s)
  tab = open_tab("/")
  tab.click(role(:tab, each("Your herd", "Plan", "Compare")))
  tab.run_random_steps(60)
}

test "the plan and the comparison can be drawn for any figures" (farm: Farm, draft: Plan) {
  set_time_limit(120s)
  tab = open_with(Notebook { farm, draft, dzud_year: draft.years_to_get_there })
  expect tab.count(css("#sales tbody button")) == 10
  tab.click("Compare")
  expect tab.count(css("polyline")) == 3
}

test "the largest figures can be drawn, and come to the same total on the page" {
  set_time_limit(120s)
  farm = if each(true, false) { largest_farm(1, 20.0) } else { ruined_farm(1, 20.0) }
  draft = Plan { ..goat_plan, years_to_get_there: 10, thinning: each(0, 100) }
  total = words.millions(outlook_for(farm, draft, 10).total_cash())
  tab = open_with(Notebook { farm, draft, dzud_year: 10 })
  expect ten_years_cash(tab) == total
  tab.click("Compare")
  expect table_rows(tab, "standings")[0].contains(total)
}

test "wherever one animal is counted, it's by a name that fits either sex" {
  (species, one) = each(
    (Species.goats, "1 goat"),
    (:sheep, "1 sheep"),
    (:cattle, "1 head of cattle"),
    (:horses, "1 horse"),
  )

  // There's just one male, who's kept for as long as his species has a share.
  var notebook = Notebook { ..goat_notebook(), farm: still_farm() }
  var stock = notebook.farm.stocks.goats
  (stock.census, stock.protected.males) = (Census { females: [0; 6], males: [0, 0, 1, 0, 0, 0] }, 0)
  notebook.farm.clear_animals()
  (notebook.farm.stocks.at(species), notebook.farm.living_costs) = (stock, 0)
  notebook.draft.shares = notebook.draft.shares.slide(species, 100)

  tab = open_with(notebook)
  expect tab.has_text(css("figcaption"), one)
  expect tab.count(css("[aria-label^='Year 1: '][aria-label*='{one}']")) == 1
  tab.type("Share for {species.many}", "0")
  expect tab.texts(css(".sale.species-{species.name} :is(h3, li)"))
    == ["Sell {one}", "1 male aged 3"]
  tab.click("Your herd")
  tab.click(role(:tab, species.title))
  expect tab.texts(css("#census h2")) == ["Your {one}"]
}
