// The speech bubbles, and the hearts that rise or break.
import ./dialogue { Line }
import ./faces { heart_path }
import ./figures { radius, rim_height }
import ./pieces { Id }
import ./shelves { Shelves }
import ./staging { Actor, Layout, Point, actor_of, shelf_y, tag_of }
import ./story { Beat }

pub view Effects(beat: Beat, placed: List<Actor>) {
  match beat.scene {
    :pairs(lid, _, _) => <RisingHearts at={actor_of(placed, lid).at}/>
    :trades_up(tub, lid, _) | :walks_out(lid, tub, _) => {
      (base, other) = (actor_of(placed, tub).at, actor_of(placed, lid).at)
      <BrokenHeart
        at={Point { x: base.x + (other.x - base.x).clamp(-55.0, 55.0), y: base.y - 85.0 }}
      />
    }
    else => {}
  }
}

view RisingHearts(at: Point) {
  <g class="effect" transform="translate({at.x} {at.y})">
    for ray in -3..=3 {
      <g transform="rotate({ray * 28})"><path class="rising" d={heart_path}/></g>
    }
  </g>
}

view BrokenHeart(at: Point) {
  <g class="effect" transform="translate({at.x} {at.y}) scale(3)">
    <path class="half left" d="M0 7C-12 -1 -6 -10 0 -4L-1.5 -1L1.5 1.5L-1 4Z"/>
    <path class="half right" d="M0 7C12 -1 6 -10 0 -4L-1.5 -1L1.5 1.5L-1 4Z"/>
  </g>
}

// A bubble is HTML, so that its words wrap, and keep their size on a phone.
pub view Bubble(
  line: Line,
  shelves: Shelves,
  placed: List<Actor>,
  layout: Layout,
  is_gossip: Bool,
) {
  at = actor_of(placed, line.speaker).at
  tip = tip_of(line.speaker, shelves, placed, layout, is_gossip)

  <div
    class="speech"
    class.gossip={is_gossip}
    class.beside={is_on_top_shelf(at)}
    class.to-left={tip.x < at.x}
    style.--across="{100.0 * tip.x / layout.width}%"
    style.top="{100.0 * tip.y / layout.height()}%"
  >
    <p class="bubble">
      <span class={if is_gossip and not is_on_top_shelf(at) { "speaker" } else { "sr-only" }}>
        "{shelves.name(line.speaker)}: "
      </span>
      {line.words}
    </p>
  </div>
}

fn is_on_top_shelf(at: Point) -> Bool { at.y < shelf_y(0) }

// How far a bubble's bottom can be below a tip that's at its side, on the narrowest phone.
const side_overhang = 34.0

// Gossip grows upward from above the highest tag, so it covers none, whatever its size.
fn tip_of(
  speaker: Id,
  shelves: Shelves,
  placed: [Actor],
  layout: Layout,
  is_gossip: Bool,
) -> Point {
  piece = shelves.piece(speaker)
  at = actor_of(placed, speaker).at
  distance = match piece.kind {
    :lid => radius(piece.size) + 8.0
    :tub => 112.0
  }

  // There's no room above the top shelf, so a bubble there goes to one side.
  var tip = if is_on_top_shelf(at) {
    Point { x: at.x + layout.inward(at.x) * distance, y: at.y - 10.0 }
  } else {
    Point { x: at.x, y: at.y - distance }
  }

  if is_gossip {
    overhang = if is_on_top_shelf(at) { side_overhang } else { 0.0 }
    for actor in placed {
      tip.y = min(tip.y, tag_of(actor, shelves, none).top() - overhang)
    }
  }

  tip
}

// Dots lead down from gossip to its speaker, and swing out to miss whoever is directly above it.
pub view GossipTrail(speaker: Id, shelves: Shelves, placed: List<Actor>, layout: Layout) {
  actor = actor_of(placed, speaker)

  if is_on_top_shelf(actor.at) { return }

  piece = shelves.piece(speaker)
  start = tip_of(speaker, shelves, placed, layout, true)
  inward = layout.inward(actor.at.x)
  end = match piece.kind {
    :lid => Point { x: actor.at.x, y: tag_of(actor, shelves, none).top() }
    :tub => Point {
      x: actor.at.x + inward * radius(piece.size),
      y: actor.at.y - rim_height(piece) / 2.0,
    }
  }

  swing = if piece.kind == :lid and actor.at.y < shelf_y(1) { 0.0 } else { inward * 110.0 }

  <path
    class="trail"
    d="M{start.x} {start.y} C{start.x + swing} {start.y} {start.x + swing} {end.y} {end.x} {end.y}"
  />
}
