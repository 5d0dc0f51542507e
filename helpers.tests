// Examples on a number line, which most of the tests use.
import ./neighbors { Example }

pub type Color = red | green | blue

pub fn gap(a: Int, b: Int) -> F64 { F64((a - b).abs()) }

// Reads a picture such as "rr.g", which has red examples at 0 and 1, and a green one at 3.
pub fn line(picture: Str) -> List<Example<Int, Color>> {
  var examples = List<Example<Int, Color>>()
  for value, letter in picture.bytes {
    label = Color.all.first_where(color => color.name[0] == letter) else continue
    examples.push(Example { value, label })
  }

  examples
}
