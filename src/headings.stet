// Decides where an export's headings may stand.
//
// Parts of a scan are read side by side, and none of them knows what came before it. So they only
// list their headings, which are followed here in the scan's order.
import ./points { BadLine }

pub type Label = names

pub data Heading { label: Label, line: Int, points_before: Size }

// What the headings so far allow of the rest.
pub type Headings { has_any: Bool = false }

pub fn Headings.new() -> Headings { Headings {} }

pub fn Headings.add(edit self, heading: Heading) fails BadLine {
  is_first = not @has_any and heading.points_before == 0
  if not is_first { fail BadLine { number: heading.line, problem: :no_point } }
  @has_any = true
}
