// Decides where an export's headings may stand.
//
// Parts of a scan are read side by side, and none of them knows what came before it. So they only
// list their headings, which are followed here in the scan's order.
//
// A point that was cut down to its first digits looks just like a count. So that it's never skipped
// as one, each station has to have as many points as its count says.
import ./bad_lines { BadLine, LineProblem }

pub type Label = names | count(Int)

pub data Heading { label: Label, line: Int, points_before: Size }

// The points that follow the count on this line.
data Station { line: Int, count: Int, points_before: Size }

// What the headings so far allow of the rest.
pub type Headings { has_any: Bool = false, station: Station? = none }

pub fn Headings.new() -> Headings { Headings {} }

pub fn Headings.add(edit self, heading: Heading) fails BadLine {
  Heading { label, line, points_before } = heading
  match (label, @station) {
    (:names, _) if points_before == 0 and not @has_any => {}
    (:count(_), none) if points_before == 0 => {}
    (:count(_), some(station)) => {
      found = points_before - station.points_before
      if found < station.count {
        problem = LineProblem.early_count(station.line, station.count - found)
        fail BadLine { number: line, problem }
      }

      @end_station(points_before)
    }
    else => fail BadLine { number: line, problem: :no_point }
  }

  @has_any = true
  if label is :count(count) { @station = Station { line, count, points_before } }
}

// Fails unless any open station is just full once the scan has this many points.
pub fn Headings.end_station(self, points: Size) fails BadLine {
  station = @station else return
  found = points - station.points_before
  if found != station.count {
    fail BadLine { number: station.line, problem: :wrong_count(station.count, found) }
  }
}
