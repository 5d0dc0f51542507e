// The helpers that the tests share, here and in tests/. Their examples are on a number line.
import ./neighbors { Example, Neighbor }
import ./voting { Vote }

pub type Label = red | green | blue | pink | ok | bad | lime | lemon | orange
pub type Labeled = Example<Int, Label>

pub fn gap(a: Int, b: Int) -> F64 { F64((a - b).abs()) }

pub fn labeled(label: Label, values: [Int]) -> List<Labeled> {
  values.map(value => Labeled { value, label })
}

const colors = [Label.red, :green, :blue]

// Reads a picture such as "rr.g", which has red examples at 0 and 1, and a green one at 3.
pub fn line(picture: Str) -> List<Labeled> {
  var examples = List<Labeled>()
  for value, letter in picture.bytes {
    label = colors.first_where(color => color.name[0] == letter) else continue
    examples.push(Labeled { value, label })
  }

  examples
}

pub fn positions(neighbors: [Neighbor]) -> List<Int> {
  neighbors.map(neighbor => neighbor.position)
}

// A store's vote, whose only voter is its nearest example.
pub fn answer(label: Label, position: Size, distance: F64) -> Vote<Label> {
  Vote { label, supporters: [Neighbor { position, distance }], dissenters: [] }
}
