import test_tabs
import ../helpers { goat_notebook, open_with }

with test_tabs

test "the spreadsheet has every species in every year" {
  tab = open_with(goat_notebook())
  tab.click("Severe winter in year 10")
  tab.click("Spreadsheet")
  lines = tab.downloads()[0].text().lines()
  expect lines.size == 41
  expect lines[1] == "1,ordinary,Goats,140,54,14,6,19,155,12600000,1080000,1900000"
  expect lines[40] == "10,severe,Horses,0,0,0,0,0,0,0,0,0"
}
