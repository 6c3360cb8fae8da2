// A planner for a Mongolian herding family, which trades goats against sheep, cattle and horses.
import site
import widgets/dialog
import widgets/tabs
import widgets/toasts
import widgets/tooltips
import ./compare/compare_screen { CompareScreen }
import ./farm/farm_screen { FarmScreen }
import ./farm/mistakes { MistakeAlerts }
import ./guide { GuideScreen }
import ./plan/plan_screen { PlanScreen }
import ./rules/example { is_example }
import ./state

// The page works from any folder of a host.
const config = site.Config { base: "./" }

// Neither of these can be undone, so the page always asks first.
claim before state.replace_notebook(_) { dialog.confirm returned true }
claim before state.clear_animals() { dialog.confirm returned true }

table Screen | title: Str {
  farm       | "Your herd"
  plan       | "Plan"
  compare    | "Compare"
  guide      | "How it works"
}

var current = Screen.plan

// An element with a tabindex takes the focus when a button inside it goes.
view Page() {
  <div class="page">
    <header class="masthead">
      <hgroup>
        <h1>"Goats, Sheep and Winter Hay"</h1>
        <p tabindex="-1">
          "One Mongolian pasture, ten years and a killing winter. "
          if is_example(state.farm) and @current != :farm {
            "This family is made up, so "
            <button class="link" on.click={@current = :farm}>"enter your own herd"</button>
            "."
          }
        </p>
      </hgroup>
      <tabs.Tabs
        id="screens"
        aria-label="Screens"
        items={Screen.all}
        selected={@current}
        on.select={@current = value}
      >
        view label(item) { {item.title} }
      </tabs.Tabs>
    </header>
    <main tabindex="-1">
      if state.is_unreadable {
        <p class="alert warning" role="alert">
          "What was saved in this browser can’t be read, so this is the example family."
        </p>
      }
      if @current is :plan | :compare { <MistakeAlerts/> }
      <tabs.Panel id="screens">
        match @current {
          :farm => <FarmScreen/>
          :plan => <PlanScreen/>
          :compare => <CompareScreen/>
          :guide => <GuideScreen/>
        }
      </tabs.Panel>
    </main>
    <dialog.ConfirmDialog/>
    <toasts.ToastList/>
    <tooltips.Tooltips/>
  </div>
}
