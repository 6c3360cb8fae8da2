import test_tabs { BrowserTab, css, open_tab }
import ../helpers {
  goat_notebook, open_with, pick_from_menu, rename, save_as, saved_notebook, shelf,
}
import ../rules/notebooks { Notebook }
import ../rules/plans { Plan }

with test_tabs

fn save_hay(tab: BrowserTab, tonnes: Int) {
  tab.type("Hay to buy each year", "{tonnes}")
  tab.click("Save changes")
}

// Each saved plan's name, and the hay that it buys.
fn saved_hay(tab: BrowserTab) -> List<Text> {
  saved_notebook(tab).plans.map(saved => "{saved.name}: {saved.plan.hay_bought}")
}

test "saving changes can be undone, even once the plan has been renamed" {
  tab = open_tab("/")
  save_hay(tab, 12)
  tab.click("Undo")
  expect saved_hay(tab) == ["As we are: 0", "More cashmere: 0", "Sheep and hay: 8"]
  expect tab.value("Hay to buy each year") == "12" and shelf(tab)[2] == "Sheep and hay (changed)"

  tab.click("Save changes")
  rename(tab, "Winter")
  tab.click("Undo")
  expect saved_hay(tab) == ["As we are: 0", "More cashmere: 0", "Sheep and hay: 8", "Winter: 12"]
  expect tab.value("Hay to buy each year") == "12" and not tab.has_text(css("#shelf"), "(changed)")
}

test "opening a plan over unsaved changes can be undone" {
  tab = open_tab("/")
  tab.type("Share for goats", "20")
  tab.click("Open As we are")
  expect tab.value("Share for goats") == "46"
  tab.click("Undo")
  expect tab.value("Share for goats") == "20" and shelf(tab)[2] == "Sheep and hay (changed)"
}

test "undoing an opening doesn't lose what has been done on the sliders since" {
  tab = open_tab("/")
  tab.type("Share for goats", "20")
  tab.click("Open As we are")
  tab.type("Hay to buy each year", "17")
  tab.click("Undo")
  expect (tab.value("Share for goats"), tab.value("Hay to buy each year")) == ("20", "8")
  tab.click("Undo")
  expect (tab.value("Share for goats"), tab.value("Hay to buy each year")) == ("46", "17")
  expect shelf(tab)[0] == "As we are (changed)"
}

test "undoing an opening doesn't offer to save over another plan that has since taken the name" {
  tab = open_tab("/")
  tab.type("Share for goats", "20")
  for (name, new_name) in [("Sheep and hay", "Old"), ("As we are", "Sheep and hay")] {
    tab.click("Open {name}")
    rename(tab, new_name)
  }

  tab.click("Undo")
  expect tab.value("Share for goats") == "20"
  expect shelf(tab) == ["Sheep and hay", "More cashmere", "Old"]
}

test "Undo brings a plan back beside one that has since taken its name" {
  (first, second) = (open_tab("/"), open_tab("/"))
  pick_from_menu(first, "Delete")
  second.type("Share for goats", "20")
  save_as(second, "Sheep and hay")
  first.click("Undo")
  expect saved_notebook(first).plans.map(saved => saved.plan.shares.goats) == [46, 62, 40, 20]
  expect shelf(first) == ["As we are", "More cashmere", "Sheep and hay (2)", "Sheep and hay"]
}

// The last three leave a plan that looks just as the first save left it.
type Touch = save_again | delete | save_twice_more | rename_and_reuse | delete_and_reuse

test "an old version comes back as a plan of its own, if another tab has touched its plan" {
  (first, second) = (open_tab("/"), open_tab("/"))
  save_hay(first, 12)
  way = each(Touch.all)
  match way {
    :save_again | :save_twice_more => save_hay(second, 15)
    :delete | :delete_and_reuse => pick_from_menu(second, "Delete")
    :rename_and_reuse => rename(second, "Winter")
  }

  if way == :save_twice_more { save_hay(second, 12) }
  if way is :rename_and_reuse | :delete_and_reuse { save_as(second, "Sheep and hay") }

  before = saved_notebook(first)
  var expected = saved_hay(first)
  expected.insert(2, if way == :delete { "Sheep and hay: 8" } else { "Sheep and hay (2): 8" })
  first.click("Undo")
  expect saved_hay(first) == expected and saved_notebook(first).draft == before.draft
}

// With just two names, one is often used again.
type Name = north | south
type Step = slide | open(Name) | save(Name) | save_over | rename(Name) | delete | undo
type Steps = List<Step> where 4 <= it.size <= 12

// What one Undo button has to bring back. An old version goes to the shelf, as a deleted plan does,
// once the plan that it was a version of has been touched.
type Offer = to_sliders(Plan) | to_shelf(Plan) | in_place(SavedPlan)

fn is_saved(plan: Plan, notebook: Notebook) -> Bool {
  notebook.plans.any(saved => saved.plan == plan)
}

fn touch(edit offers: List<Offer>, name: Str) {
  for edit offer in offers {
    if offer is :in_place(version) and version.name == name { offer = :to_shelf(version.plan) }
  }
}

fn press_newest_undo(tab: BrowserTab) {
  tab.press("f8")
  tab.press("enter")
}

test "a plan that's replaced or deleted can always be brought back" (steps: Steps) {
  set_time_limit(120s)
  var start = goat_notebook()
  start.save_as("north")
  start.draft.shares = start.draft.shares.slide(:goats, 50)
  tab = open_with(start)

  // Whatever is still on offer at the end is tried too.
  var offers = List<Offer>()
  for at, step in steps + [:undo, :undo] {
    before = saved_notebook(tab)
    names = before.plans.map(saved => saved.name)
    opened = before.plans.first_where(saved => saved.name == before.opened)
    match step {
      :slide => tab.type("Share for goats", "{at}")
      :open(name) if names.has(name.name) => tab.click("Open {name.name}")
      :save(name) if not names.has(name.name) => save_as(tab, name.name)
      :save_over if opened is some(saved) and saved.plan != before.draft => {
        tab.click("Save changes")
        touch(edit offers, saved.name)
        offers.push(:in_place(saved))
      }
      :rename(name) if opened is some(saved) and not names.has(name.name) => {
        rename(tab, name.name)
        touch(edit offers, saved.name)
      }
      :delete if opened is some(saved) => {
        pick_from_menu(tab, "Delete")
        touch(edit offers, saved.name)
        offers.push(:to_shelf(saved.plan))
      }
      :undo if offers.pop() is some(offer) => {
        press_newest_undo(tab)
        now = saved_notebook(tab)
        match offer {
          :to_sliders(plan) => expect now.draft == plan and now.plans == before.plans
          :to_shelf(plan) => {
            expect now.draft == before.draft and before.plans.all(saved => now.plans.has(saved))
            expect now.plans.size == names.size + 1 and is_saved(plan, now)
          }
          :in_place(version) => {
            expect now.draft == before.draft
            expect now.plans
              == before.plans.map(saved => if saved.name == version.name { version } else { saved })
          }
        }
      }
      else => continue
    }

    after = saved_notebook(tab)
    if step != :slide and after.draft != before.draft and not is_saved(before.draft, after) {
      offers.push(:to_sliders(before.draft))
    }

    expect tab.count("Undo") == offers.size
  }
}
