import test_tabs { BrowserTab, css, open_tab }
import ../helpers {
  example_outlook, goat_notebook, indebted_notebook, mixed_notebook, open_with, ten_years_cash,
}

with test_tabs

// How much of a chart's height each part of year 1's bar takes, in whole percent.
fn part_heights(tab: BrowserTab, chart: Str) -> List<Int> {
  full = tab.bounding_box(css("#{chart} .plot")).height
  tab.bounding_boxes(css("#{chart} .year:first-child .part"))
    .map(part => (part.height * 100.0 / full).round().to_int_clamped(0, 100))
}

// How far up a chart the middle of a mark is, in whole percent.
fn mark_height(tab: BrowserTab, selector: Str, chart: Str = "cash") -> Int {
  (plot, mark) =
    (tab.bounding_box(css("#{chart} .plot")), tab.bounding_box(css("#{chart} {selector}")))
  (100.0 - (mark.y + mark.height / 2.0 - plot.y) * 100.0 / plot.height).round()
    .to_int_clamped(0, 100)
}

test "the cash chart draws and lists where the money comes from" {
  set_time_limit(120s)
  tab = open_with(goat_notebook())
  expect tab.texts(css("#cash li")) == [
    "Cashmere ₮12.6m", "Goats, the rest ₮3.0m", "Sheep ₮0.0m", "Cattle ₮0.0m", "Horses ₮0.0m",
    "Costs −₮0.7m", "After costs ₮14.9m", "To live on ₮12.0m",
  ]

  // The scale spans 25 million, so each million is 4% of it.
  expect tab.texts(css("#cash .tick small")) == ["−5", "0", "5", "10", "15", "20"]
  expect part_heights(tab, "cash") == [50, 12, 3]
  expect mark_height(tab, ".year:first-child .part:nth-child(2)") == 76
  expect mark_height(tab, ".year:first-child .part:nth-child(3)") == 19
  expect mark_height(tab, ".year:first-child .dot") == 80
  expect 68 <= mark_height(tab, ".threshold") <= 69
}

test "the herd chart draws the animals at the end of each year" {
  set_time_limit(120s)
  tab = open_with(goat_notebook())
  expect tab.texts(css("#herd li")) == ["Goats 155", "Sheep 0", "Cattle 0", "Horses 0"]
  expect tab.texts(css("#herd .tick small")).last() == "200"
  expect part_heights(tab, "herd") == [78]
}

test "the hay chart shows what's left over, and what a dzud lacks" {
  set_time_limit(120s)
  tab = open_with(goat_notebook())
  expect tab.texts(css("#hay li")) == ["Eaten 1.4 t", "Left over 0.6 t", "Lacking 0.0 t"]

  tab.click("Severe winter in year 1")
  expect tab.texts(css("#hay li")) == ["Eaten 2.0 t", "Left over 0.0 t", "Lacking 3.6 t"]
  expect tab.texts(css("#hay .tick small")).last() == "6"
  expect part_heights(tab, "hay") == [33, 60]
}

test "clicking a bar looks at its year" {
  tab = open_with(goat_notebook())
  tab.click("Year 2: 2.3 t of hay, for a need of 1.6 t")
  expect tab.texts(css("#scene strong")) == ["Year 2"]
  expect tab.texts(css("#hay li")) == ["Eaten 1.6 t", "Left over 0.8 t", "Lacking 0.0 t"]
}

test "each species has its own line in the keys" {
  tab = open_with(mixed_notebook())
  expect tab.texts(css("#herd li")) == ["Goats 155", "Sheep 145", "Cattle 135", "Horses 118"]
  expect tab.texts(css("#cash li"))[..7] == [
    "Cashmere ₮12.6m", "Goats, the rest ₮3.0m", "Sheep ₮16.6m", "Cattle ₮17.6m", "Horses ₮18.4m",
    "Costs −₮2.8m", "After costs ₮65.4m",
  ]
}

// The colors that a year's bar is drawn in, by their names in style.css.
fn colors(tab: BrowserTab, chart: Str, year: Int) -> List<Text> {
  parts = "#{chart} .year:nth-child({year}) .part"
  List.filled_by(tab.count(css(parts)), index => {
    style = tab.attribute(css("{parts}:nth-child({index + 1})"), "style") else ""
    (_, some(name)) = style.cut_text("var(--") else panic("a part has a color")
    Text(name.cut(')').0)
  })
}

test "hay is drawn as lacking only in the year that lacks it" {
  set_time_limit(120s)
  tab = open_tab("/")
  for year in 1..=10 {
    expect colors(tab, "hay", year) == ["hay", if year == 5 { "lacking" } else { "hay-pale" }]
  }
}

test "a species that isn't kept has no part in any bar" {
  set_time_limit(120s)
  tab = open_with(goat_notebook())
  expect colors(tab, "cash", 1) == ["goats", "goats-pale", "costs"]
  expect colors(tab, "herd", 1) == ["goats"]

  mixed = open_with(mixed_notebook())
  expect colors(mixed, "cash", 1) == ["goats", "goats-pale", "sheep", "cattle", "horses", "costs"]
  expect colors(mixed, "herd", 1) == ["goats", "sheep", "cattle", "horses"]
}

test "each year's bars and keys have that year's figures" {
  (tab, outlook) = (open_tab("/"), example_outlook())
  for at, year in outlook.years {
    cash = year.cash
    tab.click("Year {at + 1}: {millions(cash.earned())} earned, {millions(cash.net())} after costs")
    (earnings, hay) = (cash.earnings, year.hay)
    expect tab.texts(css("#cash li b"))[..7]
      == [
        earnings.goats.fiber,
        earnings.goats.milk + earnings.goats.sales,
        earnings.sheep.total(),
        earnings.cattle.total(),
        earnings.horses.total(),
        -(cash.upkeep + cash.hay + cash.meat + cash.interest),
        cash.net(),
      ].map(millions)
    expect tab.texts(css("#herd li b"))
      == Species.all.map(species => "{year.flocks.at(species).closing.heads()}")
    expect tab.texts(css("#hay li b"))
      == [
        min(hay.stored, hay.needed),
        max(0, hay.stored - hay.needed),
        max(0, hay.needed - hay.stored),
      ].map(tonnes)
  }
}

// What the balance chart says of today, for 0, or of a year.
fn balance_tip(tab: BrowserTab, year: Int) -> Text? {
  tab.attribute(css("#balance .year:nth-child({year + 1})"), "data-tip")
}

test "the example's balance, from today to year 10" {
  tab = open_tab("/")
  expect tab.texts(css("#balance .year small"))
    == ["Today", "1", "2", "3", "4", "5", "6", "7", "8", "9", "10"]
  expect balance_tip(tab, 0) == "Today: a balance of ₮10.0m"
  for (year, balance) in [(1, "₮25.4m"), (4, "₮76.6m"), (5, "₮63.2m"), (10, "₮137.5m")] {
    tab.click("Year {year}: a balance of {balance}")
    expect tab.texts(css("#balance li")) == [
      "Balance {balance}",
      "Interest ₮0.0m",
      "Gone without ₮0.0m",
      "The most you can owe ₮20.0m",
    ]
  }

  expect ten_years_cash(tab) == "₮407.5m" and tab.count(css(".forced")) == 0
}

test "debt hangs below the line, down to the most that can be owed, and interest is a cost" {
  set_time_limit(120s)
  tab = open_with(indebted_notebook(10_000_000))
  tab.click("Year 1")
  expect tab.texts(css("#balance li b")) == ["−₮2.0m", "₮0.2m", "₮1.2m", "₮2.0m"]
  expect tab.texts(css("#cash li b"))[..7]
    == ["₮8.0m", "₮1.0m", "₮0.0m", "₮0.0m", "₮0.0m", "−₮1.1m", "₮7.8m"]
  tab.click("Year 2: a balance of −₮2.0m, after going without ₮4.8m")
  expect tab.texts(css("#balance li b")) == ["−₮2.0m", "₮0.5m", "₮4.8m", "₮2.0m"]

  // The scale spans 3 million, and today's debt is 1 million.
  expect tab.texts(css("#balance .tick small")) == ["−2", "−1", "0", "1"]
  expect part_heights(tab, "balance") == [33] and colors(tab, "balance", 1) == ["lacking"]
  expect mark_height(tab, ".today .part", chart: "balance") == 50
  expect mark_height(tab, ".year:last-child .part", chart: "balance") == 33
  expect mark_height(tab, ".threshold", chart: "balance") <= 1
}
