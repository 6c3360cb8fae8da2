import test_tabs
import ../helpers { goat_notebook, mixed_notebook, open_with, table_rows }

with test_tabs

test "the spreadsheet has every species in every year" {
  tab = open_with(goat_notebook())
  tab.click("Severe winter in year 10")
  tab.click("Spreadsheet")
  lines = tab.downloads()[0].text().lines()
  expect lines.size == 41
  expect lines[1] == "1,ordinary,Goats,140,54,14,6,19,155,12600000,1080000,1900000"
  expect lines[40] == "10,severe,Horses,0,0,0,0,0,0,0,0,0"
}

test "each species' sales are in its own column" {
  // 129 grown animals fetch 12.9 million, and 14 young ones 560,000.
  expect table_rows(open_with(mixed_notebook()), "sales")[0]
    == "1 | 19 | 29 | 39 | 56 | ₮13.5m | ₮65.4m"
}
