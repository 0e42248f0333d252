// What the inspector says of where a section is in its scan.
import vectors { vec3 }
import ./points { Point }

// A section stands with the middle of its bottom end at some z, or else has to be found.
pub type Position = standing(F64) | unknown(Mark?)

// A place in the scan, in millimeters, that's by the bottom rim at 0 degrees.
pub data Mark { place: Point }

Mark is Shown {
  fn text(self) -> Text { "{@place.x},{@place.y},{@place.z}" }
}

pub Mark is FromText {
  misfit = "must be x, y and z in millimeters, as in 5172,3121,350"

  fn read(text: Str) -> Mark? {
    [x, y, z] = text.split(',').list() else return none
    Mark { place: vec3(try x.to_float(), try y.to_float(), try z.to_float()) }
  }
}

expect Mark.read("-1.5,2e3,3") == Mark { place: vec3(-1.5, 2000.0, 3.0) }
expect ["", "1,2", "1,2,3,4", "1,2,nan", "1,2,1e999", "1;2;3"].all(text => Mark.read(text) is none)
