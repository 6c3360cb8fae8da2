// What Compare's two tables share.
import extra/data_table { Query }

// Plans are there to be seen side by side, so a table of them has just one page.
pub const all_rows = Query { page_size: 0xffff_ffff }

pub view Total(text: Str, is_best: Bool) {
  if is_best { <mark>{text}</mark> } else { {text} }
}
