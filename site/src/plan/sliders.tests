import test_tabs { BrowserTab, css, open_tab, role }
import ../helpers {
  goat_notebook, open_with, pick_from_menu, rename, save_as, saved_notebook, table_rows,
  ten_years_cash,
}
import ../rules/animals { Species }
import ../rules/fixtures { still_farm }
import ../rules/notebooks { SavedPlan, example_notebook }

with test_tabs

fn shares(tab: BrowserTab) -> List<Text> { tab.texts(css(".slider:has(.name) b, .rested b")) }

test "sliding too far and back gives the others what they had" {
  tab = open_tab("/")
  expect shares(tab) == ["40%", "36%", "12%", "12%", "0%"]
  tab.type("Share for goats", "70")
  expect shares(tab) == ["70%", "18%", "6%", "6%", "0%"]
  tab.type("Share for goats", "100")
  tab.type("Share for goats", "30")
  expect shares(tab) == ["30%", "36%", "12%", "12%", "10%"]
}

test "a second slider starts from what the first left, and a reload keeps both" {
  tab = open_tab("/")
  tab.type("Share for goats", "70")
  tab.type("Share for horses", "2")
  tab.reload()
  expect shares(tab) == ["70%", "18%", "6%", "2%", "4%"]
}

test "lowering a share of a plan that's just been saved leaves the others alone" {
  tab = open_tab("/")
  tab.type("Share for goats", "70")
  tab.click("Save changes")
  tab.type("Share for goats", "60")
  expect shares(tab) == ["60%", "18%", "6%", "6%", "10%"]
}

fn slide(tab: BrowserTab, moves: [(Species, Int)]) {
  for (species, percent) in moves { tab.type("Share for {species.many}", "{percent}") }
}

test "once the open plan is opened again, lowering a share gives back nothing from before" {
  tab = open_tab("/")
  slide(tab, [(:cattle, 0), (:horses, 0), (:goats, 60), (:sheep, 40)])
  save_as(tab, "Two")
  slide(tab, [(:sheep, 60), (:goats, 35)])
  tab.click("Open Two")
  slide(tab, [(:goats, 40)])
  expect shares(tab) == ["40%", "40%", "0%", "0%", "20%"]
  expect ten_years_cash(tab) == "₮419.5m"

  tab.click("Open Sheep and hay")
  slide(tab, [(:sheep, 37), (:horses, 11)])
  tab.click("Open Sheep and hay")
  slide(tab, [(:goats, 30)])
  expect shares(tab) == ["30%", "36%", "12%", "12%", "10%"]
}

type Way = save_over | save_as | open_its_twin

test "a saved plan slides in the same way, however it came to be on the sliders" {
  (species, way) = (each(Species.all), each(Way.all))
  slider = "Share for {species.many}"
  var notebook = goat_notebook()
  notebook.draft.shares = Shares { goats: 10, sheep: 20, cattle: 30, horses: 40 }
  notebook.save_as("First")
  twin = Plan { ..notebook.draft, shares: notebook.draft.shares.slide(species, 80) }
  notebook.plans.push(SavedPlan { name: "Twin", plan: twin })

  tab = open_with(notebook)
  tab.type(slider, "80")
  match way {
    :save_over => tab.click("Save changes")
    :open_its_twin => tab.click("Open Twin")
    :save_as => save_as(tab, "Second")
  }

  tab.type(slider, "50")
  expect saved_notebook(tab).draft.shares == twin.shares.slide(species, 50)
}

type Restart = open_again | open_in_another_tab | undo_an_opening | save_the_same

// However the shares have wandered, the next slide is just what it would be after a reload.
test "a plan that's put on the sliders starts afresh, even if they had it already" {
  set_time_limit(120s)
  restart = each(Restart.all)
  var notebook = goat_notebook()
  notebook.draft.shares = Shares { goats: 60, sheep: 40, cattle: 0, horses: 0 }
  notebook.farm.land.hay_for_sale = 0
  notebook.save_as("Two")

  // With more hay than is for sale the draft is unsaved, though saving it changes no plan.
  notebook.draft.hay_bought = 1
  tab = open_with(notebook)
  if restart == :undo_an_opening { tab.click("Open Two") }

  // Each second move either stops short of the plan's shares, or ends just on them.
  (one, other) = each((Species.goats, Species.sheep), (:sheep, :goats))
  slide(tab, [(other, 80), (one, notebook.draft.shares.at(one) - each(0, 5))])
  match restart {
    :open_again => tab.click("Open Two")
    :open_in_another_tab => open_tab("/").click("Open Two")
    :undo_an_opening => tab.click("Undo")
    :save_the_same => tab.click("Save changes")
  }

  start = saved_notebook(tab).draft.shares
  slide(tab, [(one, 10)])
  expect saved_notebook(tab).draft.shares == start.slide(one, 10)
}

// What's shown once the goats have gone from 40% to 70% and back.
const given_back: List<Text> = ["40%", "36%", "12%", "12%", "0%"]
const forgotten: List<Text> = ["40%", "18%", "6%", "6%", "30%"]

type Interruption = rename | delete | compare

test "a slider forgets when the open plan is renamed or deleted, or the screen is left" {
  tab = open_tab("/")
  slide(tab, [(:goats, 70)])
  match each(Interruption.all) {
    :rename => rename(tab, "Winter")
    :delete => pick_from_menu(tab, "Delete")
    :compare => for screen in ["Compare", "Plan"] { tab.click(role(:tab, screen)) }
  }

  slide(tab, [(:goats, 40)])
  expect shares(tab) == forgotten
}

test "a slider still gives back after a rename that's refused, or that keeps the name" {
  tab = open_tab("/")
  slide(tab, [(:goats, 70)])
  name = each("As we are", "Sheep and hay")
  rename(tab, name)
  if name == "As we are" { tab.click("Cancel") }
  slide(tab, [(:goats, 40)])
  expect shares(tab) == given_back
}

test "undoing a save makes a slider forget only if that plan is still open" {
  is_still_open = each(true, false)
  tab = open_tab("/")
  if not is_still_open { tab.click("Open As we are") }
  tab.type("Years to get there", "4")
  tab.click("Save changes")
  if not is_still_open { tab.click("Open Sheep and hay") }
  slide(tab, [(:goats, 70)])
  tab.click("Undo")
  slide(tab, [(:goats, 40)])
  expect shares(tab) == if is_still_open { forgotten } else { given_back }
}

test "undoing a deletion makes a slider forget only if that opens the plan again" {
  // The deleted plan is opened again if the sliders hold it.
  (goats_in_deleted, expected) = each((70, forgotten), (60, given_back))
  var notebook = example_notebook()
  notebook.plans[2].plan.shares = notebook.draft.shares.slide(:goats, goats_in_deleted)
  tab = open_with(notebook)
  pick_from_menu(tab, "Delete")
  slide(tab, [(:goats, 70)])
  tab.click("Undo")
  slide(tab, [(:goats, 40)])
  expect shares(tab) == expected
}

test "the pace, the hay and the severe winter don't stop a slider giving back" {
  tab = open_tab("/")
  slide(tab, [(:goats, 100)])
  for slider in ["Years to get there", "Hay to buy each year"] { tab.type(slider, "5") }
  tab.click("No severe winter")
  slide(tab, [(:goats, 40)])
  expect shares(tab) == given_back
}

test "the sales follow the share, the pace and the hay" {
  tab = open_with(goat_notebook())
  expect table_rows(tab, "sales")[0] == "1 | 19 | 0 | 0 | 0 | ₮1.9m | ₮14.9m"

  // The flock grazes 129 sheep units by autumn, and is now allowed 100.
  tab.type("Share for goats", "50")
  expect table_rows(tab, "sales")[0] == "1 | 29 | 0 | 0 | 0 | ₮2.9m | ₮15.9m"

  // A fifth of the way from today's 105 is 104.
  tab.type("Years to get there", "5")
  expect table_rows(tab, "sales")[0] == "1 | 25 | 0 | 0 | 0 | ₮2.5m | ₮15.5m"

  tab.type("Hay to buy each year", "2")
  expect table_rows(tab, "sales")[0] == "1 | 25 | 0 | 0 | 0 | ₮2.5m | ₮14.9m"
  expect tab.is_visible("₮0.6m a year, on top of the 2 t you cut")
}

test "each slider says where its species stands now, and where it ends" {
  var notebook = goat_notebook()
  (notebook.farm, notebook.dzud_year) = (still_farm(), 10)
  expect open_with(notebook).texts(css(".slider small"))[..2]
    == ["Now 60% and 140 head → 70 in year 10", "Now 0% and 0 head → 0 in year 10"]
}

test "the bar shows each species' share" {
  tab = open_tab("/")
  tab.type("Share for horses", "5")
  for (name, percent) in [("goats", 40), ("sheep", 36), ("cattle", 12), ("horses", 5)] {
    style = tab.attribute(css(".bar .species-{name}"), "style") else ""
    expect style.replace(" ", "").contains("width:{percent}%")
  }
}

test "each species' share today is by its own grazing" {
  // Of 660 sheep units, they graze 303.2, 129, 102 and 124.
  expect open_tab("/")
      .texts(css(".slider:has(.name) small"))
      .map(text => Text(text.cut_text(" →").0))
    == [
      "Now 46% and 400 head",
      "Now 20% and 160 head",
      "Now 15% and 22 head",
      "Now 19% and 22 head",
    ]
}

test "a plan that wants more hay than is for sale shows what it gets" {
  var notebook = goat_notebook()
  notebook.draft.hay_bought = 50
  tab = open_with(notebook)
  expect tab.texts(css(".slider.hay :is(b, small)"))
    == ["3 t", "₮0.9m a year, on top of the 2 t you cut"]
  tab.click("Compare")
  expect table_rows(tab, "standings")[0].contains("Buys 3 t,")
}
