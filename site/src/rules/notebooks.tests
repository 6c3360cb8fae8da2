fn names(notebook: Notebook) -> List<Text> { notebook.plans.map(saved => saved.name) }

test "a plan needs a name of its own" {
  var notebook = example_notebook()
  expect notebook.save_as("  ") fails :blank_name
  expect notebook.save_as("я".repeat(41)) fails :long_name
  expect notebook.save_as(" more CASHMERE") fails :name_taken
  expect notebook.rename("As we are", "Sheep and hay") fails :name_taken
  expect notebook == example_notebook()
}

test "a plan can be renamed to another spelling of its own name, and stays open" {
  var notebook = example_notebook()
  notebook.rename("Sheep and hay", "Sheep and Hay ")
  expect names(notebook)[2] == "Sheep and Hay" and notebook.opened == "Sheep and Hay"
}

test "a deleted plan goes back where it was" {
  var notebook = example_notebook()
  removed = notebook.delete(each("As we are", "Sheep and hay"))
  expect notebook.open(removed.saved.name) fails :plan_gone
  notebook.put_back(removed)
  expect notebook == example_notebook()
}

test "a plan that goes back to a name that's in use gets a number, within the longest name" {
  var notebook = example_notebook()
  saved = SavedPlan { name: "я".repeat(40), plan: notebook.draft }
  for _ in 0..3 { notebook.put_back(Removed { position: 9, saved }) }
  notebook.put_back(Removed { position: 9, saved: SavedPlan { ..saved, name: "as we are" } })
  expect names(notebook)[3..]
    == [saved.name, "я".repeat(36) + " (2)", "я".repeat(36) + " (3)", "as we are (2)"]
}

test "clearing keeps an example plan whose name, shares, pace or hay has changed" {
  var notebook = example_notebook()
  match each(0..4) {
    0 => notebook.rename("Sheep and hay", "Sheep and Hay")
    1 => notebook.plans[2].plan.shares = notebook.draft.shares.slide(:horses, 11)
    2 => notebook.plans[2].plan.years_to_get_there = 4
    else => notebook.plans[2].plan.hay_bought = 9
  }

  changed = notebook.plans[2]
  notebook.clear_animals()
  expect notebook.plans == [changed] and notebook.opened == changed.name
}

test "a notebook with two plans of one name isn't read" {
  text = json.encode(example_notebook())
  expect json.try_decode<Notebook>(text) == example_notebook()
  expect json.try_decode<Notebook>(text.replace("As we are", "More cashmere")) is none
}
