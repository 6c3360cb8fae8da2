// The plans that are compared: every saved one, and the one on the sliders if it isn't saved.
import ../rules/outlooks { Outlook, outlook_for }
import ../rules/plans { Plan }
import ../state

// `id` is the plan's place in the list.
pub data Rival { key id: Size, name: Text, is_saved: Bool, plan: Plan, outlook: Outlook }

pub live rivals = {
  var all = List<Rival>()
  for saved in state.plans { all.push(rival(all.size, saved.name, true, saved.plan)) }
  if state.has_unsaved_draft {
    all.push(rival(all.size, "On the sliders", false, state.draft))
  }

  all
}

fn rival(id: Size, name: Str, is_saved: Bool, plan: Plan) -> Rival {
  Rival { id, name, is_saved, plan, outlook: outlook_for(state.farm, plan, state.dzud_year) }
}

// These are kept apart from the species' colors, which the same screen shows.
pub fn Rival.color(self) -> Literal {
  if not @is_saved { return "var(--foreground)" }
  match @id % 6 {
    0 => "var(--plan-1)"
    1 => "var(--plan-2)"
    2 => "var(--plan-3)"
    3 => "var(--plan-4)"
    4 => "var(--plan-5)"
    else => "var(--plan-6)"
  }
}

pub view RivalName(rival: Rival) {
  <span class="name">
    <span
      class="stroke"
      class.dotted={not rival.is_saved}
      style.border-color={rival.color()}
    ></span>
    {rival.name}
  </span>
}
