import test_tabs { open_tab, role, wait }
import ../helpers { pick_from_menu, save_as, saved_notebook, shelf }

with test_tabs

test "a new plan is kept, and the one that it came from is left alone" {
  tab = open_tab("/")
  tab.type("Share for goats", "20")
  tab.type("Hay to buy each year", "15")
  expect shelf(tab) == ["As we are", "More cashmere", "Sheep and hay (changed)"]
  save_as(tab, "Few goats")
  tab.reload()
  expect shelf(tab) == ["As we are", "More cashmere", "Sheep and hay", "Few goats"]

  tab.click("Open Sheep and hay")
  expect (tab.value("Share for goats"), tab.value("Hay to buy each year")) == ("40", "8")
  tab.click("Open Few goats")
  expect (tab.value("Share for goats"), tab.value("Hay to buy each year")) == ("20", "15")
}

test "changes can be saved over the plan that's open" {
  tab = open_tab("/")
  expect tab.is_disabled("Save changes")
  tab.type("Years to get there", "7")
  tab.click("Save changes")
  wait(1m)  // The save's own Undo has gone by then.
  tab.click("Open As we are")
  expect tab.value("Years to get there") == "3" and not tab.is_visible("Undo")
  tab.click("Open Sheep and hay")
  expect tab.value("Years to get there") == "7"
}

test "a name that's blank or taken is refused, and Cancel saves nothing" {
  tab = open_tab("/")
  save_as(tab, " ")
  expect tab.texts(role(:alert)) == ["Give the plan a name."]
  tab.type("Name", "as we are")
  tab.click("Save")
  expect tab.texts(role(:alert)) == ["Another plan has that name."]
  tab.click("Cancel")
  expect shelf(tab).size == 3
}

test "a name may have 40 characters, not counting the spaces around it" {
  (tab, name) = (open_tab("/"), "a".repeat(40))
  save_as(tab, "{name}a")
  expect tab.texts(role(:alert)) == ["Keep the name to 40 characters."]
  tab.type("Name", "  {name}  ")
  tab.click("Save")
  expect saved_notebook(tab).plans.map(saved => saved.name)
    == ["As we are", "More cashmere", "Sheep and hay", name]
}

test "a plan can be renamed, deleted and brought back" {
  tab = open_tab("/")
  tab.click("Open More cashmere")
  pick_from_menu(tab, "Rename…")
  expect tab.value("Name") == "More cashmere"
  tab.type("Name", "Goats")
  tab.press("enter")
  pick_from_menu(tab, "Delete")
  expect shelf(tab) == ["As we are", "Sheep and hay"]
  tab.click("Undo")
  expect shelf(tab) == ["As we are", "Goats", "Sheep and hay"]
}

test "a plan that another tab deletes can't be renamed" {
  (first, second) = (open_tab("/"), open_tab("/"))
  pick_from_menu(first, "Rename…")
  pick_from_menu(second, "Delete")
  first.click("Save")
  expect first.texts(role(:alert)) == ["That plan has been deleted or renamed."]
}
