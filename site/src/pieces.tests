import ./samples { cast_of, piece }

test "a shared feature is worth four, two or one, by the judge's own taste" {
  ann = piece("Ann small round red lid color size")
  expect ann.taste.in_order() == [:color, :size, :shape]
  expect ann.hearts_for(piece("Bob large square red tub size shape")) == 4
  expect ann.hearts_for(piece("Bob small square blue tub size shape")) == 2
  expect ann.hearts_for(piece("Bob large round blue tub size shape")) == 1
  expect ann.hearts_for(piece("Bob small round red tub size shape")) == 7
  expect ann.hearts_for(piece("Bob medium square blue tub size shape")) == 0
  expect piece("Bob large square red tub size shape").hearts_for(ann) == 1
}

test "a ranking goes by hearts, then size, then name, and leaves out lids and strangers" {
  cast = cast_of([
    "Ann small round red lid color size",
    "Bob large square red tub size shape",
    "Cat large triangular red tub size shape",
    "Dan medium square red tub size shape",
    "Eve small round blue tub size shape",
    "Fay large square blue tub size shape",
    "Gus small round red lid size shape",
    "Hal large round red tub size shape",
  ])
  expect cast.ranking(0).map(id => cast.pieces[id].name) == ["Hal", "Dan", "Bob", "Cat", "Eve"]
}
