import random
import ./deal { deal }
import ./game { replay }
import ./samples { turn_with }

test "a paired lid sits on its own tub, and a single one stands on the top shelf" {
  placed = actors(turn_with(4).after, [4], each(Layout.wide, Layout.tall))
  for (lid, tub) in [(Id(4), Id(1)), (Id(0), Id(3))] {
    (top, base) = (actor_of(placed, lid), actor_of(placed, tub))
    expect top.is_seated and top.at.x == base.at.x and 40.0 < base.at.y - top.at.y < 100.0
  }

  cat = actor_of(placed, 2)
  expect not cat.is_seated and cat.at.y < shelf_y(0) and cat.mood == :lonely
}

test "in many games, each tag points at its own piece, and no lid's hangs close under another" {
  layout = each(Layout.wide, Layout.tall)
  for number in 1..=100 {
    var rng = random.new(number)
    cupboard = deal(number)
    moves = rng.sample(cupboard.shelves.drawer(), number % 11)
    shelves = replay(cupboard, moves).cupboard.shelves
    placed = actors(shelves, moves, layout)
    for actor in placed.filter(it => not it.is_squeezed_in) {
      tag = tag_of(actor, shelves, none)
      expect tag.center.x == actor.at.x and tag.tip * (actor.at.y - tag.center.y) > 0.0
      if not actor.is_seated { continue }
      for above in placed.filter(it => not it.is_seated and it.at.y < actor.at.y) {
        expect tag.center.y - tag_of(above, shelves, none).center.y - tag_height >= 15.0
      }
    }
  }
}
