import ./samples { turn_with }
import ./story { beats_of }

test "the captions give the hearts of whoever is choosing" {
  expect beats_of(turn_with(5)).map(caption_of) == [
    "Enter Fay, a small triangular red tub.",
    "Ann has noticed that Fay is free.",
    "Ann leaves Bob for Fay: 6 hearts to 4.",
    "Ann proposes to Fay.",
    "Ann and Fay are a couple.",
    "Nobody will have Bob, and the cupboard settles.",
  ]
  expect caption_of(beats_of(turn_with(4))[2]) == "Bob dumps Ann for Eve: 6 hearts to 1."
}

expect synopsis(turn_with(4))
  == ["Eve takes Bob from Ann.", "Ann takes Dan from Cat.", "Cat is left single."]

expect synopsis(turn_with(6)) == ["Gus is left single."]
expect [signed(-3), signed(0), signed(12)] == ["−3", "+0", "+12"]
