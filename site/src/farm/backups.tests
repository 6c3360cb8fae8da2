import test_tabs
import ../helpers {
  download_backup, goat_notebook, herd_summary, offer_to_a_phone, open_backup, open_with,
  saved_notebook, storage_key,
}

with test_tabs

test "a backup carries the farm to another browser" {
  phone = offer_to_a_phone(open_with(goat_notebook()))
  expect herd_summary(phone) == "604 animals, on 100% of the pasture"
  phone.click("Replace")
  expect herd_summary(phone) == "140 animals, on 53% of the pasture"
}

test "a backup has the plans and the severe winter too, and Cancel opens none of it" {
  var notebook = example_notebook()
  notebook.save_as("Хоёр дахь")
  (notebook.draft.hay_bought, notebook.dzud_year) = (17, 9)
  home = open_with(notebook)
  backup = download_backup(home)

  home.store(:local, storage_key, json.encode(goat_notebook()))
  open_backup(home, backup)
  home.click("Cancel")
  expect saved_notebook(home) == goat_notebook()

  open_backup(home, backup)
  home.click("Replace")
  expect saved_notebook(home) == notebook
}

test "a file that isn't a backup, or has a part of an animal, changes nothing" {
  tab = open_with(goat_notebook())
  saved = tab.stored(:local, storage_key) else ""
  open_backup(tab, each("hello", saved.replace("[20,20,", "[20.5,20,")).bytes)
  expect tab.is_visible("That file isn’t a backup from this page, so nothing was changed.")
  expect tab.stored(:local, storage_key) == saved
}

test "a backup whose order of forced sales doesn't have each species once isn't read" {
  text = json.encode(example_notebook())
  order = each(`["horses","horses","sheep","goats"]`, `["horses","cattle","sheep"]`, "[]")
  expect json.try_decode<Notebook>(text.replace(`["horses","cattle","sheep","goats"]`, order))
    is none
}

test "a backup whose thinning isn't a whole percentage isn't read" {
  var notebook = example_notebook()
  notebook.draft.thinning = 20
  text = json.encode(notebook).replace(`"thinning":20`, `"thinning":` + each("-1", "101", "20.5"))
  expect json.try_decode<Notebook>(text) is none
}
