const before = `{"deal_number":7,"rival":"marge","moves":[2,8,17,4]}`
const middle = `{"deal_number":12,"rival":"kevin","moves":[0,12,16]}`
const after = `{"deal_number":2,"moves":[1]}`

test "any change to one game's text in a list leaves the others to be salvaged, in order" (
  junk: Text,
) {
  others = [before, after].filter_map(text => json.try_decode<SavedGame>(text))
  for from in 0..middle.size {
    for to in [from, from + 1, middle.size] {
      text = `{"games":[` + "{before},{middle[..from]}{junk}{middle[to..]},{after}]}"
      games = salvage(text)
      expect games.first() == others[0] and games.last() == others[1]
    }
  }
}

test "a game whose number was damaged doesn't take the place of that cupboard's own" {
  own = SavedGame { deal_number: 7, rival: :marge, moves: [2, 8] }
  stray = SavedGame { ..own, moves: each([], [2], [0, 12, 16], [2, 8, 17, 0]) }
  expect one_for_each_cupboard([stray, own]) == [own]
  expect one_for_each_cupboard([own, stray]) == [own]
}
