// Reads and writes any one of the farm's figures as text, by a name such as "land.pasture". The
// figure's own type decides what may be entered.
import fields
import ./farms { Farm }

pub data Refused { reason: Text }

// Every figure by its name, as it's shown in its field.
pub fn figure_texts(farm: Farm) -> Map<Text, Text> {
  Map.of(
    fields.values(farm),
    field => (
      field.name,
      match field.value {
        :int(number) => number.with_commas()
        else => field.text
      },
    ),
  )
}

pub fn enter_figure(edit farm: Farm, name: Str, typed: Str) {
  figures = fields.values(farm)
  figure = figures.first_where(field => field.name == name)
    else panic("the farm has no figure with this name")
  text = typed.trim().replace(", ", ",")
  var texts = Map.of(figures, field => (field.name, field.text))
  texts[name] =
    plain_number(if figure.value is :decimal(_, _) { without_spare_zeros(text) } else { text })
  farm = fields.read<Farm>(texts) else fail Refused { reason: reason_against(texts, name) }
}

// Drops the zeros that follow one decimal. No figure with a decimal runs to thousands, so there
// "2,500" is 2.5.
fn without_spare_zeros(text: Str) -> Text {
  point = text.replace(",", ".").find('.') else return text
  kept = text.first_bytes(point + 2)
  if text.bytes[kept.size..].all(byte => byte == '0') { kept } else { text }
}

// Commas or spaces mark thousands where they fall just as they should. Any other comma is a decimal
// mark, and any other space is left in, to be refused.
fn plain_number(text: Str) -> Text {
  digits = text.replace(if text.has(',') { "," } else { " " }, "")
  are_thousands = digits.to_int()?.with_commas() == text.replace(" ", ",")
  if are_thousands { digits } else { text.replace(",", ".") }
}

fn reason_against(texts: Map<Text, Text>, name: Str) -> Text {
  field = fields.inspect<Farm>(texts).first_where(field => field.name == name)
    else panic("the figure was there a moment ago")
  match field.problem {
    some(:breaks(rule)) => "{rule.reason()}"
    else => if field.kind is :int {
      "Enter a whole number."
    } else {
      "Enter a number, with one decimal at most."
    }
  }
}
