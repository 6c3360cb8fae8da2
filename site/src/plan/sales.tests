import test_tabs { open_tab }
import ../helpers {
  example_outlook, goat_notebook, mixed_notebook, open_with, table_rows, thousands_notebook,
}
import ../rules/animals { Species }

with test_tabs

test "the spreadsheet has every species in every year" {
  tab = open_with(goat_notebook())
  tab.click("Severe winter in year 10")
  tab.click("Spreadsheet")
  lines = tab.downloads()[0].text().lines()
  expect lines.size == 41
  expect lines[1] == "1,ordinary,Goats,140,54,14,6,19,155,12600000,1080000,1900000,0"
  expect lines[40] == "10,severe,Horses,0,0,0,0,0,0,0,0,0,0"
}

test "each species' sales are in its own column" {
  // 129 grown animals fetch 12.9 million, and 14 young ones 560,000.
  expect table_rows(open_with(mixed_notebook()), "sales")[0]
    == "1 | 19 | 29 | 39 | 56 | ₮13.5m | ₮65.4m"
}

test "each year's row has that year's money" {
  (shown, outlook) = (table_rows(open_tab("/"), "sales"), example_outlook())
  for at, year in outlook.years {
    cash = year.cash
    fetched = Species.all.sum(species => cash.earnings.at(species).sales)
    expect shown[at].ends_with(" | {words.millions(fetched)} | {words.millions(cash.net())}")
  }
}

test "every figure in the spreadsheet is the forecast's, under its own heading" {
  (tab, outlook) = (open_tab("/"), example_outlook())
  tab.click("Spreadsheet")
  lines = tab.downloads()[0].text().lines()
  expect lines[0].ends_with(
    "Year,Winter,Species,Last autumn,Born,Died,Household,Sold,This autumn,Fiber (MNT),Milk (MNT),Sales (MNT),Of which forced"
  )
  for at, year in outlook.years {
    for place, species in Species.all {
      (flock, earned) = (year.flocks.at(species), year.cash.earnings.at(species))
      expect lines[1 + at * 4 + place].split(',').list().filter_map(cell => cell.to_int()) == [
        at + 1, flock.opening.heads(), flock.born, flock.died.heads(), flock.eaten.heads(),
        flock.heads_sold(), flock.closing.heads(), earned.fiber, earned.milk, earned.sales, 0,
      ]
    }
  }
}

test "the table and the spreadsheet tell forced sales from planned ones" {
  tab = open_tab("/")
  tab.click("Severe winter in year 1")
  expect table_rows(tab, "sales")[1..3]
    == ["2 | 0 | 0 | 0 | 4 | ₮4.1m | ₮17.8m", "Forced | 0 | 0 | 1 | 9 | ₮4.0m | "]

  tab.click("Spreadsheet")
  horses = tab.downloads()[0].text().lines()[8].split(',').list()
  expect [horses[0], horses[2], horses[7], horses[12]] == ["2", "Horses", "13", "9"]
}

test "the table's counts have commas between their thousands, and the spreadsheet's don't" {
  tab = open_with(thousands_notebook())

  // A goat fetches 70,000, or 49,000 by force. Upkeep is 81 million, and interest 240,000.
  expect table_rows(tab, "sales")[..2]
    == ["1 | 3,000 | 0 | 0 | 0 | ₮210.0m | ₮349.3m", "Forced | 4,500 | 0 | 0 | 0 | ₮220.5m | "]
  tab.click("Spreadsheet")
  expect tab.downloads()[0].text().lines()[1]
    == "1,ordinary,Goats,9000,0,0,0,7500,1500,0,0,430500000,4500"
}
