import test_tabs { css, open_tab }
import ../helpers { goat_notebook, open_with, table_rows }

with test_tabs

test "the count and the animals to sell are those that were worked by hand" {
  tab = open_with(goat_notebook())
  expect table_rows(tab, "ledger")[0] == "Goats | 140 | 54 | 14 | 6 | 19 | 155"
  expect tab.texts(css(".sale h3"))
    == ["Sell 19 goats", "Sell no sheep", "Sell no cattle", "Sell no horses"]
  expect tab.texts(css(".sale li")) == ["3 males aged 4", "7 males aged 2", "9 females aged 5+"]
  expect tab.texts(css(".sale small"))[0]
    == "Of breeding age: 63 females (40 protected) and 2 males (2)."
}

test "every year's count adds up on the page, and agrees with the table of sales" {
  tab = open_tab("/")
  var last: [Int; 4] = [400, 160, 22, 22]
  for year, sales in table_rows(tab, "sales") {
    tab.click("Show the count for year {year + 1}")
    for at, row in table_rows(tab, "ledger") {
      [opening, born, died, eaten, sold, closing] =
        numbers_in(row) else panic("a row has six numbers")
      expect opening == last[at] and closing == opening + born - died - eaten - sold
      expect sold == numbers_in(sales)[at + 1]
      last[at] = closing
    }
  }
}

fn numbers_in(row: Str) -> List<Int> {
  row.split('|').list().filter_map(cell => cell.trim().to_int())
}
