// The speech bubbles, and the hearts that rise or break.
import ./dialogue { Line }
import ./faces { heart_path }
import ./figures { radius }
import ./shelves { Shelves }
import ./staging { Actor, Layout, Point, actor_of, shelf_y }
import ./story { Beat }

pub view Effects(beat: Beat, placed: List<Actor>) {
  match beat.scene {
    :pairs(lid, _, _) => <RisingHearts at={actor_of(placed, lid).at}/>
    :trades_up(tub, lid, _) | :walks_out(lid, tub, _) => {
      (base, other) = (actor_of(placed, tub).at, actor_of(placed, lid).at)
      <BrokenHeart
        at={Point { x: base.x + (other.x - base.x).clamp(-55.0, 55.0), y: base.y - 85.0 }}
      />
    }
    else => {}
  }
}

view RisingHearts(at: Point) {
  <g class="effect" transform="translate({at.x} {at.y})">
    for ray in -3..=3 {
      <g transform="rotate({ray * 28})"><path class="rising" d={heart_path}/></g>
    }
  </g>
}

view BrokenHeart(at: Point) {
  <g class="effect" transform="translate({at.x} {at.y}) scale(3)">
    <path class="half left" d="M0 7C-12 -1 -6 -10 0 -4L-1.5 -1L1.5 1.5L-1 4Z"/>
    <path class="half right" d="M0 7C12 -1 6 -10 0 -4L-1.5 -1L1.5 1.5L-1 4Z"/>
  </g>
}

// A bubble is HTML, so that its words wrap, and keep their size on a phone.
pub view Bubble(line: Line, shelves: Shelves, placed: List<Actor>, layout: Layout) {
  piece = shelves.piece(line.speaker)
  at = actor_of(placed, line.speaker).at
  is_on_top_shelf = at.y < shelf_y(0)
  is_to_left = is_on_top_shelf and at.x > layout.width / 2.0
  distance = match piece.kind {
    :lid => radius(piece.size) + 8.0
    :tub => 112.0
  }

  // There's no room above the top shelf, so a bubble there goes to one side.
  tip = if is_on_top_shelf {
    Point { x: if is_to_left { at.x - distance } else { at.x + distance }, y: at.y - 10.0 }
  } else {
    Point { x: at.x, y: at.y - distance }
  }

  <div
    class="speech"
    class.beside={is_on_top_shelf}
    class.to-left={is_to_left}
    style.--across="{100.0 * tip.x / layout.width}%"
    style.top="{100.0 * tip.y / layout.height()}%"
  >
    <p class="bubble"><span class="sr-only">"{piece.name}: "</span>{line.words}</p>
  </div>
}
