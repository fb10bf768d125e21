// Numbered arrows that show which lid would go to which tub.
import ./cupboard { Step }
import ./figures { radius, rim_height }
import ./game { Turn }
import ./shelves { Shelves }
import ./staging { Actor, Layout, Patch, Point, actor_of, tag_of }

pub view Arrows(turn: Turn, placed: List<Actor>, layout: Layout) {
  <g class="arrows" aria-hidden="true">
    <marker
      id="arrowhead"
      viewBox="0 0 10 10"
      refX="6"
      refY="5"
      markerWidth="4"
      markerHeight="4"
      orient="auto"
    >
      <path d="M0 0L10 5L0 10Z"/>
    </marker>
    for at, route in routes(turn, placed, layout) key at { <Arrow route={route} number={at + 1}/> }
  </g>
}

// Where an arrow goes, and where its number sits.
type Route { curve: Curve, badge: Patch }

fn routes(turn: Turn, placed: [Actor], layout: Layout) -> List<Route> {
  shelves = turn.on_arrival()
  var taken = placed.map(actor => tag_of(actor, shelves, turn.after.hearts_of(actor.id)).patch())
  var laid_out = List<Route>()
  for step in turn.chain {
    curve = curve_of(step, shelves, placed)
    badge = badge_on(curve, taken, layout)
    taken.push(badge)
    laid_out.push(Route { curve, badge })
  }

  laid_out
}

const badge_radius = 11.0

// A number sits near its arrow's tail, and slides along until it finds room. If tags line the whole
// arrow, it moves off to one side, by as little as it can.
fn badge_on(curve: Curve, taken: [Patch], layout: Layout) -> Patch {
  for distance in 0..=50 by 10 {
    aside = F64(distance)
    for slid in 0..20 {
      at = curve.point_at(F64((4 + slid) % 20) / 20.0)
      for (x, y) in [(aside, 0.0), (-aside, 0.0), (0.0, aside), (0.0, -aside)] {
        badge = badge_at(Point { x: at.x + x, y: at.y + y })
        if layout.fits(badge) and not taken.any(other => other.crowds(badge)) { return badge }
      }
    }
  }

  badge_at(curve.start)  // A number that's partly hidden is better than no spoiler.
}

fn badge_at(center: Point) -> Patch {
  Patch { center, width: 2.0 * badge_radius, height: 2.0 * badge_radius }
}

type Curve { start: Point, bend: Point, end: Point }

fn Curve.point_at(self, share: F64) -> Point {
  part_way(part_way(@start, @bend, share), part_way(@bend, @end, share), share)
}

fn curve_of(step: Step, shelves: Shelves, placed: [Actor]) -> Curve {
  (lid, tub) = if shelves.kind(step.seeker) == :lid {
    (step.seeker, step.found)
  } else {
    (step.found, step.seeker)
  }

  base = actor_of(placed, tub).at
  target = Point { x: base.x, y: base.y - rim_height(shelves.piece(tub)) / 2.0 }
  curve_between(
    actor_of(placed, lid).at,
    radius(shelves.piece(lid).size),
    target,
    radius(shelves.piece(tub).size),
  )
}

// The curve stops short of both centers, so that it doesn't cross a face.
fn curve_between(from: Point, from_radius: F64, to: Point, to_radius: F64) -> Curve {
  middle = part_way(from, to, 0.5)
  bend = Point { x: middle.x + (to.y - from.y) * 0.5, y: middle.y - (to.x - from.x) * 0.15 }
  Curve {
    start: step_toward(from, bend, from_radius),
    bend,
    end: step_toward(to, bend, to_radius + 6.0),
  }
}

fn part_way(from: Point, to: Point, share: F64) -> Point {
  Point { x: from.x + (to.x - from.x) * share, y: from.y + (to.y - from.y) * share }
}

fn step_toward(from: Point, to: Point, distance: F64) -> Point {
  part_way(from, to, min(0.8, distance / (to.x - from.x).hypot(to.y - from.y)))
}

view Arrow(route: Route, number: Int) {
  Curve { start, bend, end } = route.curve
  badge = route.badge.center

  <path
    class="arrow"
    d="M{start.x} {start.y} Q{bend.x} {bend.y} {end.x} {end.y}"
    marker-end="url(#arrowhead)"
  />
  <circle cx={badge.x} cy={badge.y} r={badge_radius}/>
  <text x={badge.x} y={badge.y + 5.0}>"{number}"</text>
}
