import ./deal { deal }
import ./game { replay }
import ./staging { actors }
import ./story { beats_of }

test "nobody leaves the cupboard, even when it's as crowded as it can be" {
  (layout, last) = (each(Layout.wide, Layout.tall), each("lid", "tub"))
  cupboard = deal(each(1, 2))
  moves = cupboard.shelves.drawer().sorted_by(id => cupboard.shelves.kind(id).name == last)
  for beat in replay(cupboard, moves).turns.flat_map(beats_of) {
    placed = direct(actors(beat.shelves, moves, layout), beat, layout)
    for actor in placed {
      reach = radius(beat.shelves.piece(actor.id).size) / 2.0
      expect reach <= actor.at.x <= layout.width - reach and reach < actor.at.y < layout.height()
    }

    if beat.scene is :proposes(lid, tub) {
      (suitor, beloved) = (actor_of(placed, lid), actor_of(placed, tub))
      expect 90.0 < (suitor.at.x - beloved.at.x).abs() < 130.0
      expect not suitor.is_in_shadow and not beloved.is_in_shadow
    }
  }
}
