// Everything that the page keeps between visits.
import json { Json }
import unicode
import ./example { example_farm }
import ./farms { Farm }
import ./plans { Plan, Shares, YearNumber }

pub const longest_name = 40

pub data SavedPlan is Json { key name: Text, plan: Plan }

// `draft` is the plan that's on the sliders, and `opened` names the saved plan that it came from.
pub data Notebook is Json {
  farm: Farm,
  draft: Plan,
  dzud_year: YearNumber?,
  plans: List<SavedPlan> = [],
  opened: Text? = none,
} where has_distinct_names(plans)

fn has_distinct_names(plans: [SavedPlan]) -> Bool {
  plans.all(one => plans.count(other => other.name == one.name) == 1)
}

pub type Refusal = blank_name | long_name | name_taken | plan_gone

pub fn example_notebook() -> Notebook {
  plans: List<SavedPlan> = [
    example_plan("As we are", Shares { goats: 46, sheep: 20, cattle: 15, horses: 19 }, 0),
    example_plan("More cashmere", Shares { goats: 62, sheep: 12, cattle: 12, horses: 14 }, 0),
    example_plan("Sheep and hay", Shares { goats: 40, sheep: 36, cattle: 12, horses: 12 }, 8),
  ]
  Notebook { farm: example_farm, draft: plans[2].plan, dzud_year: 5, opened: plans[2].name, plans }
}

fn example_plan(name: Str, shares: Shares, hay_bought: Int) -> SavedPlan {
  SavedPlan { name, plan: Plan { shares, years_to_get_there: 3, hay_bought } }
}

// Whether the sliders hold a plan that would be lost if another were opened.
pub fn Notebook.has_unsaved_draft(self) -> Bool { not @plans.any(saved => saved.plan == @draft) }

pub fn Notebook.open(edit self, name: Str) {
  claim succeeds == (old @plans).any(saved => saved.name == name)
  claim if fails {
    identical(self, old self)
  } else {
    identical(self, Notebook { ..old self, draft: @draft, opened: @opened })
      and @opened == name
      and any saved in @plans { saved.name == name and saved.plan == @draft }
  }

  @draft = @plans[@position_of(name)].plan
  @opened = name
}

pub fn Notebook.save_as(edit self, typed: Str) {
  claim if fails {
    identical(self, old self)
  } else {
    @keeps_figures_and_draft_of(old self)
      and @plans.size == (old @plans).size + 1
      and @plans[..@plans.size - 1] == old @plans
      and @plans[@plans.size - 1].plan == @draft
  }

  name = free_name(typed, @plans)
  @plans.push(SavedPlan { name, plan: @draft })
  @opened = name
}

pub fn Notebook.save_over(edit self, name: Str) {
  claim @keeps_figures_and_draft_of(old self) and @plans.size == (old @plans).size
  claim every at, saved in old @plans {
    @plans[at].name == saved.name
      and @plans[at].plan == if saved.name == name { @draft } else { saved.plan }
  }

  @plans[@position_of(name)].plan = @draft
}

pub fn Notebook.rename(edit self, name: Str, typed: Str) {
  claim if fails { identical(self, old self) }
  claim @keeps_figures_and_draft_of(old self) and @plans.size == (old @plans).size
  claim every at, saved in old @plans {
    @plans[at].plan == saved.plan and (saved.name == name or @plans[at].name == saved.name)
  }

  position = @position_of(name)
  new_name = free_name(typed, @plans.filter(saved => saved.name != name))
  @plans[position].name = new_name
  if @opened == name { @opened = new_name }
}

// Returns what `put_back` needs.
pub fn Notebook.delete(edit self, name: Str) -> (Size, SavedPlan) {
  claim if fails {
    identical(self, old self)
  } else {
    @keeps_figures_and_draft_of(old self)
      and result.1.name == name
      and (old @plans).get(result.0) == result.1
      and @plans == (old @plans).without(result.0)
  }

  position = @position_of(name)
  if @opened == name { @opened = none }
  (position, @plans.remove(position))
}

pub fn Notebook.put_back(edit self, position: Size, saved: SavedPlan) {
  claim succeeds
  claim if fails {
    identical(self, old self)
  } else {
    at = min(position, (old @plans).size)
    @keeps_figures_and_draft_of(old self)
      and @plans == (old @plans)[..at] + [saved] + (old @plans)[at..]
  }

  _ = free_name(saved.name, @plans)
  @plans.insert(min(position, @plans.size), saved)
  if @opened is none and @draft == saved.plan { @opened = saved.name }
}

spec fn Notebook.keeps_figures_and_draft_of(self, before: Notebook) -> Bool {
  @farm == before.farm and @dzud_year == before.dzud_year and @draft == before.draft
}

// Another tab may have deleted or renamed the plan.
fn Notebook.position_of(self, name: Str) -> Size {
  @plans.find_where(saved => saved.name == name) else fail Refusal.plan_gone
}

fn free_name(typed: Str, others: [SavedPlan]) -> Text {
  name = unicode.trim(typed)
  if name.is_empty() { fail Refusal.blank_name }
  if name.char_count() > longest_name { fail Refusal.long_name }
  if others.any(other => unicode.name_key(other.name) == unicode.name_key(name)) {
    fail Refusal.name_taken
  }

  name
}
