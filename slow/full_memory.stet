// This takes some minutes, so the gate leaves it out. README.md says how to run it.
import ../test/filling { Filler, Shape }

fn main() {
  for shape in Shape.all {
    for filler in Filler.all { filling.correct_when_full(shape, filler) }
  }
}
