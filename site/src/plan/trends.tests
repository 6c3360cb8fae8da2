import test_tabs { BrowserTab, css }
import ../helpers { goat_notebook, mixed_notebook, open_with }

with test_tabs

// How much of a chart's height each part of year 1's bar takes, in whole percent.
fn part_heights(tab: BrowserTab, chart: Str, count: Int) -> List<Int> {
  full = tab.bounding_box(css("#{chart} .plot")).height
  List.filled_by(count, index => {
    part = tab.bounding_box(css("#{chart} .year:first-child .part:nth-child({index + 1})"))
    (part.height * 100.0 / full).round().to_int_clamped(0, 100)
  })
}

// How far up the cash chart the middle of a mark is, in whole percent.
fn mark_height(tab: BrowserTab, selector: Str) -> Int {
  (plot, mark) = (tab.bounding_box(css("#cash .plot")), tab.bounding_box(css("#cash {selector}")))
  (100.0 - (mark.y + mark.height / 2.0 - plot.y) * 100.0 / plot.height).round()
    .to_int_clamped(0, 100)
}

test "the cash chart draws and lists where the money comes from" {
  set_time_limit(120s)
  tab = open_with(goat_notebook())
  expect tab.texts(css("#cash li")) == [
    "Cashmere ₮12.6m", "Goats, the rest ₮3.0m", "Sheep ₮0.0m", "Cattle ₮0.0m", "Horses ₮0.0m",
    "Costs −₮0.7m", "After costs ₮14.9m", "To live on ₮12.0m",
  ]

  // The scale spans 25 million, so each million is 4% of it.
  expect tab.texts(css("#cash .tick small")) == ["−5", "0", "5", "10", "15", "20"]
  expect part_heights(tab, "cash", 2) == [50, 12]
  expect mark_height(tab, ".year:first-child .part:nth-child(2)") == 76
  expect mark_height(tab, ".year:first-child .part:nth-child(6)") == 19
  expect mark_height(tab, ".year:first-child .dot") == 80
  expect 68 <= mark_height(tab, ".living") <= 69
}

test "the herd chart draws the animals at the end of each year" {
  set_time_limit(120s)
  tab = open_with(goat_notebook())
  expect tab.texts(css("#herd li")) == ["Goats 155", "Sheep 0", "Cattle 0", "Horses 0"]
  expect tab.texts(css("#herd .tick small")).last() == "200"
  expect part_heights(tab, "herd", 1) == [78]
}

test "the hay chart shows what's left over, and what a dzud lacks" {
  set_time_limit(120s)
  tab = open_with(goat_notebook())
  expect tab.texts(css("#hay li")) == ["Eaten 1.4 t", "Left over 0.6 t", "Lacking 0.0 t"]

  tab.click("Severe winter in year 1")
  expect tab.texts(css("#hay li")) == ["Eaten 2.0 t", "Left over 0.0 t", "Lacking 3.6 t"]
  expect tab.texts(css("#hay .tick small")).last() == "6"
  expect part_heights(tab, "hay", 3) == [33, 0, 60]
}

test "clicking a bar looks at its year" {
  tab = open_with(goat_notebook())
  tab.click("Year 2: 2.3 t of hay, for a need of 1.6 t")
  expect tab.texts(css("#scene strong")) == ["Year 2"]
  expect tab.texts(css("#hay li")) == ["Eaten 1.6 t", "Left over 0.8 t", "Lacking 0.0 t"]
}

test "each species has its own line in the keys" {
  tab = open_with(mixed_notebook())
  expect tab.texts(css("#herd li")) == ["Goats 155", "Sheep 145", "Cattle 135", "Horses 118"]
  expect tab.texts(css("#cash li"))[..7] == [
    "Cashmere ₮12.6m", "Goats, the rest ₮3.0m", "Sheep ₮16.6m", "Cattle ₮17.6m", "Horses ₮18.4m",
    "Costs −₮2.8m", "After costs ₮65.4m",
  ]
}
