import ./game { replay }
import ./samples { two_couples }

test "the awards go by the whole game" {
  // Eve's chain dumps Ann and Cat. Then Ann leaves Dan for Fay, and Cat gets him back.
  game = replay(two_couples(), [4, 5])
  expect awards(game).map(award => award.citation)
    == ["Eve and Bob, with 12 hearts", "Eve, who set off 2 breakups", "Ann, who was dumped once"]
}

expect awards(Game(two_couples())).map(award => award.title) == ["Tightest seal"]
