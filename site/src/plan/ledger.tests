import test_tabs { css, open_tab }
import ../helpers {
  LedgerColumn, example_outlook, goat_notebook, ledger_of, numbers_in, open_with, table_rows,
  thousands_notebook,
}
import ../rules/animals { Species }
import ../rules/notebooks { example_notebook }

with test_tabs

test "the count and the animals to sell are those that were worked by hand" {
  tab = open_with(goat_notebook())
  expect table_rows(tab, "ledger") == [
    "Last autumn | 140 | 0 | 0 | 0",
    "+ Born | 54 | 0 | 0 | 0",
    "− Died in winter | 14 | 0 | 0 | 0",
    "− Household use | 6 | 0 | 0 | 0",
    "− Sold as planned | 19 | 0 | 0 | 0",
    "− Sold by force | 0 | 0 | 0 | 0",
    "= This autumn | 155 | 0 | 0 | 0",
  ]
  expect tab.texts(css(".sale h3"))
    == ["Sell 19 goats", "Sell no sheep", "Sell no cattle", "Sell no horses"]
  expect tab.texts(css(".sale li")) == ["3 males aged 4", "7 males aged 2", "9 females aged 5+"]
  expect tab.texts(css(".sale small"))[0]
    == "Of breeding age: 63 females (40 protected) and 2 males (2)."
}

test "every year's count adds up on the page, and agrees with the table of sales" {
  tab = open_tab("/")
  tab.click("Severe winter in year {each(5, 1)}")
  var last: [Int; 4] = [400, 160, 22, 22]
  shown = table_rows(tab, "sales")
  for place, sales in shown {
    if sales.starts_with("Forced") { continue }
    forced_heads: List<Int> = if shown.get(place + 1) is some(next) and next.starts_with("Forced") {
      numbers_in(next)
    } else {
      [0, 0, 0, 0]
    }

    tab.click("Show the count for year {numbers_in(sales)[0]}")
    for at, species in Species.all {
      LedgerColumn { opening, born, died, eaten, planned, forced, closing } =
        ledger_of(tab, species)
      expect opening == last[at] and closing == opening + born - died - eaten - planned - forced
      expect (planned, forced) == (numbers_in(sales)[at + 1], forced_heads[at])
      last[at] = closing
    }
  }
}

test "every year's count, and each animal that it says to sell, is the forecast's" {
  (tab, outlook) = (open_tab("/"), example_outlook())
  ages = ["under 1", "1", "2", "3", "4", "5+"]
  for year in outlook.years {
    tab.click("Year {year.number}")
    for species in Species.all {
      (flock, stock) = (year.flocks.at(species), outlook.farm.stocks.at(species))
      column = ledger_of(tab, species)
      expect [column.born, column.died, column.eaten]
        == [flock.born, flock.died.heads(), flock.eaten.heads()]

      var to_sell = List<Text>()
      for (sex, sold) in [("male", flock.planned().males), ("female", flock.planned().females)] {
        for age, count in reverse sold {
          if count > 0 {
            to_sell.push("{count.with_noun(sex, "{sex}s")} aged {ages[age]}")
          }
        }
      }

      expect tab.texts(css(".sale.species-{species.name} li")) == to_sell

      females = flock.closing.females[stock.breeding.age..].sum().with_noun("female", "females")
      males = flock.closing.males[stock.breeding.age..].sum().with_noun("male", "males")
      expect tab.texts(css(".sale.species-{species.name} small")) == [
        "Of breeding age: {females} ({stock.protected.females} protected) and {males} ({stock.protected.males}).",
      ]
    }
  }
}

test "the count and its lists tell forced sales from planned ones" {
  tab = open_tab("/")
  tab.click("Severe winter in year 1")
  tab.click("Year 2")
  expect table_rows(tab, "ledger")[5] == "− Sold by force | 0 | 0 | 1 | 9"
  horses = ledger_of(tab, :horses)
  expect (horses.planned, horses.forced, horses.closing) == (4, 9, 8)
  expect tab.texts(css(".sale.species-horses :is(h3, h4)"))
    == ["Sell 13 horses", "4 as planned", "9 by force"]
  expect tab.texts(css(".sale.species-cattle :is(h3, h4, li)"))
    == ["Sell 1 head of cattle", "1 by force", "1 male aged 2"]
  expect tab.texts(css(".sale.species-horses .forced li")) == [
    "2 males aged 2",
    "1 male aged 1",
    "1 male aged under 1",
    "2 females aged 2",
    "1 female aged 1",
    "2 females aged under 1",
  ]
  expect tab.texts(css(".sale.species-horses .planned li"))
      .sum(line => line.cut(' ').0.to_int() else 0)
    == 4
}

test "counts have commas between their thousands" {
  tab = open_with(thousands_notebook())
  expect table_rows(tab, "ledger").map(row => row.split_text(" | ").list()[1][..])
    == ["9,000", "0", "0", "0", "3,000", "4,500", "1,500"]
  expect tab.texts(css(".sale.species-goats :is(h3, h4, li, small)")) == [
    "Sell 7,500 goats",
    "3,000 as planned",
    "3,000 females aged 3",
    "4,500 by force",
    "4,500 females aged 3",
    "Of breeding age: 1,500 females (1,500 protected) and 0 males (8).",
  ]
}

test "hay saves the goats, and not the horses that are given none" {
  var notebook = example_notebook()
  notebook.farm.stocks.horses.feeding.hay_kilograms = 0
  tab = open_with(notebook)
  tab.click("Severe winter in year 1")
  for (tonnes, goats) in [(0, 238), (8, 201), (20, 144)] {
    tab.type("Hay to buy each year", "{tonnes}")
    expect (ledger_of(tab, :horses).died, ledger_of(tab, :goats).died) == (5, goats)
  }
}
