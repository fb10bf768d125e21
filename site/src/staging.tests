import ./samples { turn_with }

test "a paired lid sits on its own tub, and a single one stands on the top shelf" {
  placed = actors(turn_with(4).after, [4], each(Layout.wide, Layout.tall))
  for (lid, tub) in [(Id(4), Id(1)), (Id(0), Id(3))] {
    (top, base) = (actor_of(placed, lid), actor_of(placed, tub))
    expect top.is_seated and top.at.x == base.at.x and 40.0 < base.at.y - top.at.y < 100.0
  }

  cat = actor_of(placed, 2)
  expect not cat.is_seated and cat.at.y < shelf_y(0) and cat.mood == :lonely
}
