// Numbered arrows that show which lid would go to which tub.
import ./figures { radius, rim_height }
import ./game { Turn }
import ./staging { Actor, Point, actor_of }

pub view Arrows(turn: Turn, placed: List<Actor>) {
  shelves = turn.after

  <g class="arrows" aria-hidden="true">
    <marker
      id="arrowhead"
      viewBox="0 0 10 10"
      refX="6"
      refY="5"
      markerWidth="4"
      markerHeight="4"
      orient="auto"
    >
      <path d="M0 0L10 5L0 10Z"/>
    </marker>
    for step, link in turn.chain key step {
      (lid, tub) = if shelves.kind(link.seeker) == :lid {
        (link.seeker, link.found)
      } else {
        (link.found, link.seeker)
      }
      base = actor_of(placed, tub).at
      target = Point { x: base.x, y: base.y - rim_height(shelves.piece(tub)) / 2.0 }
      curve = curve_between(
        actor_of(placed, lid).at,
        radius(shelves.piece(lid).size),
        target,
        radius(shelves.piece(tub).size),
      )
      <Arrow curve={curve} number={step + 1}/>
    }
  </g>
}

type Curve { start: Point, bend: Point, end: Point }

// The curve stops short of both centers, so that it doesn't cross a face.
fn curve_between(from: Point, from_radius: F64, to: Point, to_radius: F64) -> Curve {
  middle = part_way(from, to, 0.5)
  bend = Point { x: middle.x + (to.y - from.y) * 0.5, y: middle.y - (to.x - from.x) * 0.15 }
  Curve {
    start: step_toward(from, bend, from_radius),
    bend,
    end: step_toward(to, bend, to_radius + 6.0),
  }
}

fn part_way(from: Point, to: Point, share: F64) -> Point {
  Point { x: from.x + (to.x - from.x) * share, y: from.y + (to.y - from.y) * share }
}

fn step_toward(from: Point, to: Point, distance: F64) -> Point {
  part_way(from, to, min(0.8, distance / (to.x - from.x).hypot(to.y - from.y)))
}

view Arrow(curve: Curve, number: Int) {
  Curve { start, bend, end } = curve
  badge = part_way(part_way(start, bend, 0.2), part_way(bend, end, 0.2), 0.2)

  <path
    class="arrow"
    d="M{start.x} {start.y} Q{bend.x} {bend.y} {end.x} {end.y}"
    marker-end="url(#arrowhead)"
  />
  <circle cx={badge.x} cy={badge.y} r="11"/>
  <text x={badge.x} y={badge.y + 5.0}>"{number}"</text>
}
