import ./samples { cast_of, turn_with }
import ./story { beats_of }

test "the reason is the first thing that tells two suitors apart" {
  shelves = Shelves {
    cast: Frozen.of(cast_of([
      "Ann small round red lid color size",
      "Bob large square red tub size shape",
      "Cat large triangular red tub size shape",
      "Dan medium square red tub size shape",
      "Eve small round blue tub size shape",
      "Fay small square red tub size shape",
      "Gus large round red tub size shape",
    ])),
  }

  expect reason(shelves, 0, 1, 4) == :same_color
  expect reason(shelves, 0, 5, 6) == :same_size
  expect reason(shelves, 0, 6, 3) == :same_shape
  expect reason(shelves, 0, 3, 1) == :nearer_size
  expect reason(shelves, 0, 1, 2) == :alphabet
}

test "the suitor, the one who trades up and the one who's dumped each get a line" {
  expect beats_of(turn_with(4)).map(beat => line_of(beat).speaker) == [4, 4, 1, 0, 0, 3, 2, 2]
}
