// What's saved when a plan wants more hay than is for sale, so that its slider shows less.
import test_tabs { BrowserTab, css, open_tab, role }
import ../helpers {
  enter_under, open_with, save_as, saved_notebook, sliders, ten_years_cash, winter_kills,
}
import ../rules/notebooks { example_notebook }
import ../rules/plans { Plan, Shares }

with test_tabs

fn limit_hay(tab: BrowserTab, tonnes: Int) {
  enter_under(tab, "Land and home", "The most you can buy", "{tonnes}")
  tab.click(role(:tab, "Plan"))
}

fn hay_shown(tab: BrowserTab) -> Text { tab.texts(css(".slider.hay b"))[0] }

fn open_plan(tab: BrowserTab) -> Text { tab.texts(css("#shelf [aria-pressed=true]"))[0] }

test "a plan that's saved while no hay is for sale buys none once there is some" {
  tab = open_tab("/")
  limit_hay(tab, 0)
  save_as(tab, "No hay")
  limit_hay(tab, 20)
  expect open_plan(tab) == "No hay"
  expect (hay_shown(tab), ten_years_cash(tab), winter_kills(tab)) == ("0 t", "₮380.1m", "296 head")
  tab.click("Open Sheep and hay")
  expect (hay_shown(tab), ten_years_cash(tab), winter_kills(tab)) == ("8 t", "₮407.5m", "187 head")
}

test "a lower limit changes no plan, until changes are saved under it" {
  tab = open_tab("/")
  limit_hay(tab, 5)
  expect open_plan(tab) == "Sheep and hay"
  expect (hay_shown(tab), ten_years_cash(tab)) == ("5 t", "₮401.3m")
  limit_hay(tab, 20)
  expect open_plan(tab) == "Sheep and hay"
  expect (hay_shown(tab), ten_years_cash(tab)) == ("8 t", "₮407.5m")

  limit_hay(tab, 5)
  tab.type("Years to get there", "4")
  tab.click("Save changes")
  limit_hay(tab, 20)
  expect saved_notebook(tab).plans[2].plan.hay_bought == 5
  expect open_plan(tab) == "Sheep and hay" and hay_shown(tab) == "5 t"
}

test "any plan is saved just as its sliders read, and they read the same under a higher limit" {
  var notebook = example_notebook()
  notebook.farm.land.hay_for_sale = each(0, 12, 13, 14)
  notebook.draft = Plan {
    shares: Shares { goats: 31, sheep: 27, cattle: 22, horses: 17 },
    years_to_get_there: 6,
    hay_bought: 13,
    thinning: 45,
  }

  tab = open_with(notebook)
  shown = sliders.map(slider => tab.value(slider))
  if each(true, false) { save_as(tab, "New") } else { tab.click("Save changes") }
  after = saved_notebook(tab)
  plan = after.opened_plan()?.plan else panic("the saved plan is open")
  figures: List<Int> = [
    plan.shares.goats, plan.shares.sheep, plan.shares.cattle, plan.shares.horses,
    plan.years_to_get_there, plan.hay_bought, plan.thinning,
  ]
  expect figures.map(figure => "{figure}") == shown and after.draft == plan

  limit_hay(tab, 1000)
  expect sliders.map(slider => tab.value(slider)) == shown and tab.is_disabled("Save changes")
  expect saved_notebook(tab).plans == after.plans
}

test "undoing a save that was made under a low limit brings back the hay that the plan had" {
  tab = open_tab("/")
  limit_hay(tab, 5)
  tab.type("Years to get there", "4")
  tab.click("Save changes")
  tab.click("Undo")
  expect saved_notebook(tab).plans == example_notebook().plans
}

test "the hay's thumb follows a limit that another tab changes, up to the largest" {
  var notebook = example_notebook()
  (notebook.draft.hay_bought, notebook.farm.land.hay_for_sale) = (1000, 1000)
  (first, second) = (open_with(notebook), open_tab("/"))
  expect first.value("Hay to buy each year") == "1000"
  for limit in [5, 0, 1000] {
    limit_hay(second, limit)
    expect first.value("Hay to buy each year") == "{limit}"
  }
}
