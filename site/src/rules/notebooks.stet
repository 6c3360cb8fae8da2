// Everything that the page keeps between visits.
import json { Json }
import unicode
import ./example { example_farm }
import ./farms { Farm }
import ./plans { Plan, Shares, Tonnes, YearNumber }

pub const longest_name = 40

pub data SavedPlan is Json { key name: Text, plan: Plan }

// `draft` is the plan that's on the sliders, and `opened` names the saved plan that it came from.
pub data Notebook is Json {
  farm: Farm,
  draft: Plan,
  dzud_year: YearNumber?,
  plans: List<SavedPlan> = [],
  opened: Text? = none,
} where has_distinct_names(plans)

fn has_distinct_names(plans: [SavedPlan]) -> Bool {
  plans.all(one => plans.count(other => other.name == one.name) == 1)
}

pub type Refusal = blank_name | long_name | name_taken | plan_gone

const example_plans: List<SavedPlan> = [
  example_plan("As we are", Shares { goats: 46, sheep: 20, cattle: 15, horses: 19 }, 0),
  example_plan("More cashmere", Shares { goats: 62, sheep: 12, cattle: 12, horses: 14 }, 0),
  example_plan("Sheep and hay", Shares { goats: 40, sheep: 36, cattle: 12, horses: 12 }, 8),
]

pub fn example_notebook() -> Notebook {
  plans = example_plans
  Notebook { farm: example_farm, draft: plans[2].plan, dzud_year: 5, opened: plans[2].name, plans }
}

fn example_plan(name: Str, shares: Shares, hay_bought: Int) -> SavedPlan {
  SavedPlan { name, plan: Plan { shares, years_to_get_there: 3, hay_bought } }
}

// Makes room for the family's own herd. A plan that it has changed or renamed is its own.
pub fn Notebook.clear_animals(edit self) {
  claim @farm.is_cleared_from(old @farm)
  claim @draft == old @draft and @dzud_year == old @dzud_year
  claim @plans == (old @plans).filter(saved => not example_plans.has(saved))
  claim @opened == if @plans.any(saved => saved.name == old @opened) { old @opened } else { none }

  @farm.clear_animals()
  @plans.retain(saved => not example_plans.has(saved))
  if @opened_plan() is none { @opened = none }
}

// Whether the sliders hold a plan that would be lost if another were opened.
pub fn Notebook.has_unsaved_draft(self) -> Bool { not @plans.any(saved => saved.plan == @draft) }

pub fn Notebook.opened_plan(self) -> read SavedPlan? {
  @plans.first_where(saved => saved.name == @opened)
}

// The draft may want more than is for sale, so that a limit can be lowered and raised again without
// changing it.
pub fn Notebook.hay_shown(self) -> Tonnes { min(@draft.hay_bought, @farm.land.hay_for_sale) }

// A plan on its way to or from the sliders, and the saved plan that it came from.
pub data PlanWithSource { plan: Plan, source: SavedPlan? }

// Returns the draft that it replaces, if that's kept nowhere else.
pub fn Notebook.put_on_sliders(edit self, next: PlanWithSource) -> PlanWithSource? {
  claim identical(self, Notebook { ..old self, draft: next.plan, opened: @opened })
  claim @accounts_for(old @draft, result)
  claim @opened
    == if next.source is some(source) and @plans.has(source) { some(source.name) } else { none }

  is_lost = @has_unsaved_draft() and @draft != next.plan
  replaced = PlanWithSource { plan: @draft, source: @opened_plan() }
  @draft = next.plan

  // By now the name alone might belong to some other plan.
  @opened = @plans.first_where(saved => saved == next.source)?.name
  if is_lost { replaced } else { none }
}

// A plan that was on the sliders is still there, or is saved, or has been handed back.
spec fn Notebook.accounts_for(self, plan: Plan, handed_back: PlanWithSource?) -> Bool {
  @draft == plan or (any saved in @plans { saved.plan == plan }) or handed_back?.plan == plan
}

// Returns what `put_on_sliders` does.
pub fn Notebook.open(edit self, name: Str) -> PlanWithSource? {
  claim succeeds == (old @plans).any(saved => saved.name == name)
  claim if fails {
    identical(self, old self)
  } else {
    identical(self, Notebook { ..old self, draft: @draft, opened: @opened })
      and @opened == name
      and @accounts_for(old @draft, result)
      and any saved in @plans { saved.name == name and saved.plan == @draft }
  }

  source = @plans[@position_of(name)]
  @put_on_sliders(PlanWithSource { plan: source.plan, source })
}

pub fn Notebook.save_as(edit self, typed: Str) {
  claim if fails {
    identical(self, old self)
  } else {
    @holds_what_was_shown_by(old self)
      and @plans.size == (old @plans).size + 1
      and @plans[..@plans.size - 1] == old @plans
      and @plans[@plans.size - 1].plan == @draft
  }

  name = free_name(typed, @plans)
  @draft.hay_bought = @hay_shown()
  @plans.push(SavedPlan { name, plan: @draft })
  @opened = name
}

// A plan that has been deleted or saved over, and where it was. It's what Undo needs.
pub data Removed { position: Size, saved: SavedPlan }

// Returns the old version.
pub fn Notebook.save_over(edit self, name: Str) -> Removed {
  claim succeeds == (old @plans).any(saved => saved.name == name)
  claim if fails { identical(self, old self) } else { @holds_what_was_shown_by(old self) }
  claim @plans.size == (old @plans).size
  claim every at, saved in old @plans {
    @plans[at].name == saved.name
      and @plans[at].plan == if saved.name == name { @draft } else { saved.plan }
  }

  claim if succeeds {
    result.saved.name == name and (old @plans).get(result.position) == result.saved
  }

  position = @position_of(name)
  @draft.hay_bought = @hay_shown()
  Removed { position, saved: replace(edit @plans[position], SavedPlan { name, plan: @draft }) }
}

// The figures are as they were, and the draft is just what the sliders showed. They show no more
// hay than is for sale.
spec fn Notebook.holds_what_was_shown_by(self, before: Notebook) -> Bool {
  hay_shown = min(before.draft.hay_bought, before.farm.land.hay_for_sale)
  @farm == before.farm
    and @dzud_year == before.dzud_year
    and @draft == Plan { ..before.draft, hay_bought: hay_shown }
}

// Puts an old version in place of `newer`, which was saved over it. If that's none or has gone, the
// old version comes back as a deleted plan does.
pub fn Notebook.undo_save(edit self, older: Removed, newer: Plan?) {
  spec is_there = (old @plans).any(saved => saved.name == older.saved.name and saved.plan == newer)
  spec at = min(older.position, (old @plans).size)
  claim succeeds
  claim @keeps_figures_and_draft_of(old self)
  claim if is_there {
    @plans.size == (old @plans).size and every place, saved in old @plans {
      @plans[place] == if saved.name == older.saved.name { older.saved } else { saved }
    }
  } else {
    @plans.size == (old @plans).size + 1
      and @plans[at].plan == older.saved.plan
      and @plans.without(at) == old @plans
  }

  if @plans.find_where(saved => saved.name == older.saved.name and saved.plan == newer)
      is some(place) {
    @plans[place].plan = older.saved.plan
  } else {
    @put_back(older)
  }
}

pub fn Notebook.rename(edit self, name: Str, typed: Str) {
  claim if fails { identical(self, old self) }
  claim @keeps_figures_and_draft_of(old self) and @plans.size == (old @plans).size
  claim every at, saved in old @plans {
    @plans[at].plan == saved.plan and (saved.name == name or @plans[at].name == saved.name)
  }

  position = @position_of(name)
  new_name = free_name(typed, @plans.filter(saved => saved.name != name))
  @plans[position].name = new_name
  if @opened == name { @opened = new_name }
}

pub fn Notebook.delete(edit self, name: Str) -> Removed {
  claim succeeds == (old @plans).any(saved => saved.name == name)
  claim if fails {
    identical(self, old self)
  } else {
    @keeps_figures_and_draft_of(old self)
      and result.saved.name == name
      and (old @plans).get(result.position) == result.saved
      and @plans == (old @plans).without(result.position)
  }

  position = @position_of(name)
  if @opened == name { @opened = none }
  Removed { position, saved: @plans.remove(position) }
}

// If another plan has taken its name meanwhile, it gets a number after that name.
pub fn Notebook.put_back(edit self, removed: Removed) {
  spec at = min(removed.position, (old @plans).size)
  claim succeeds
  claim @keeps_figures_and_draft_of(old self)
  claim @plans.size == (old @plans).size + 1
    and @plans[at].plan == removed.saved.plan
    and @plans.without(at) == old @plans
  claim @plans[at].name == removed.saved.name or is_taken(removed.saved.name, old @plans)

  name = spare_name(removed.saved.name, @plans)
  @plans.insert(min(removed.position, @plans.size), SavedPlan { name, plan: removed.saved.plan })
  if @opened is none and @draft == removed.saved.plan { @opened = name }
}

spec fn Notebook.keeps_figures_and_draft_of(self, before: Notebook) -> Bool {
  @farm == before.farm and @dzud_year == before.dzud_year and @draft == before.draft
}

// Another tab may have deleted or renamed the plan.
fn Notebook.position_of(self, name: Str) -> Size {
  @plans.find_where(saved => saved.name == name) else fail Refusal.plan_gone
}

fn free_name(typed: Str, others: [SavedPlan]) -> Text {
  name = unicode.trim(typed)
  if name.is_empty() { fail Refusal.blank_name }
  if name.char_count() > longest_name { fail Refusal.long_name }
  if is_taken(name, others) { fail Refusal.name_taken }
  name
}

fn spare_name(wanted: Str, others: [SavedPlan]) -> Text {
  var name = Text(wanted), number = 1
  while is_taken(name, others) {
    number += 1
    ending = " ({number})"
    name = "{wanted.first_chars(longest_name - ending.size)}{ending}"
  }

  name
}

fn is_taken(name: Str, others: [SavedPlan]) -> Bool {
  others.any(other => unicode.name_key(other.name) == unicode.name_key(name))
}
