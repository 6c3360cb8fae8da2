// The row of saved plans, with the buttons that save, rename and delete them.
import icons { Icon }
import widgets/dialog
import widgets/menus
import ../state
import ./refusals
import ./undo

type Naming = new | again(Text)

pub view Shelf() {
  var naming: Naming? = none
  live is_changed = state.opened?.plan != state.draft

  <div id="shelf">
    <div class="plans" role="group" aria-label="Saved plans">
      <span class="muted">
        if state.plans.is_empty() { "No saved plans yet" } else { "Saved plans" }
      </span>
      for saved in state.plans {
        is_open = state.opened?.name == saved.name
        <button
          aria-label="Open {saved.name}"
          aria-pressed={is_open}
          on.click={undo.open_plan(saved.name)}
        >
          {saved.name}
          if is_open and @is_changed { <small>" (changed)"</small> }
        </button>
      }
    </div>
    // This takes the focus from a button that's disabled or gone once it has been pressed.
    <div id="plan-actions" class="actions" tabindex="-1">
      if state.opened is some(saved) {
        <button
          disabled={not @is_changed}
          on.click={
            Window.focus("plan-actions")
            undo.save_plan_over(saved.name)
          }
        >
          "Save changes"
        </button>
      }
      <button class="primary" on.click={@naming = :new}>"Save as new…"</button>
      if state.opened is some(saved) {
        <menus.Menu class="icon ghost" aria-label="More for this plan">
          view label() { <Icon name={icons.ellipsis}/> }
          <menus.MenuItem on.click={@naming = :again(saved.name)}>"Rename…"</menus.MenuItem>
          <menus.MenuItem on.click={undo.delete_plan(saved.name)}>"Delete"</menus.MenuItem>
        </menus.Menu>
      }
    </div>
    if @naming is some(purpose) {
      <NameDialog purpose={purpose} on.close={@naming = none}/>
    }
  </div>
}

view NameDialog(purpose: Naming, on.close) {
  var name: Text = if purpose is :again(current) { current } else { "" }
  var problem: Text? = none
  live title = if purpose is :new { "Save this plan" } else { "Rename this plan" }

  fn save() {
    {
      match purpose {
        :new => state.save_plan_as(@name)
        :again(current) => state.rename_plan(current, @name)
      }
    } catch refusal {
      @problem = refusals.explain(refusal)
      return
    }

    on.close()
  }

  <dialog.Dialog aria-label={@title} on.close={on.close()}>
    <form on.submit={save()}>
      <h2>{@title}</h2>
      <label>
        "Name" <input autofocus autocomplete="off" value={edit @name} on.input={@problem = none}/>
      </label>
      if @problem is some(message) { <p class="danger" role="alert">{message}</p> }
      <footer>
        <button type="button" on.click={on.close()}>"Cancel"</button>
        <button class="primary">"Save"</button>
      </footer>
    </form>
  </dialog.Dialog>
}
