// Why a line of a scan is refused, and how that's worded.

pub type LineProblem =
  | no_point
  | control
  | early_count(count_line: Int, missing: Int)
  | wrong_count(count: Int, found: Int)

fn LineProblem.message(self) -> LogLine {
  match self {
    :no_point => "expected three numbers, for x, y and z"
    :control => "has a control character, such as a carriage return with no line feed"
    :early_count(count_line, missing) => "expected x, y and z, since the station is still {missing} short of its count on line {count_line}"
    :wrong_count(count, found) => "the count is {count}, but its station has {found}"
  }
}

pub data BadLine { number: Int, problem: LineProblem }

BadLine is Shown {
  fn text(self) -> LogLine { "line {@number}: {@problem.message()}" }
}
