// Says why a change to the saved plans was turned down.
import widgets/toasts
import ../rules/notebooks { Refusal, longest_name }

pub fn explain(refusal: Refusal) -> Text {
  match refusal {
    :blank_name => "Give the plan a name."
    :long_name => "Keep the name to {longest_name} characters."
    :name_taken => "Another plan has that name."
    :plan_gone => "That plan has been deleted or renamed."
  }
}

pub fn report(refusal: Refusal) { toasts.show(explain(refusal), kind: :error) }
