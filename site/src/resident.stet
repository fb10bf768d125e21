// One piece in the cupboard, and its name tag.
import ./faces { Mood }
import ./figures { Lid, Tub, radius }
import ./pieces { Id }
import ./session
import ./shelves { Shelves }
import ./staging { Actor }

pub view Resident(actor: Actor, shelves: Shelves) {
  is_planned = session.plan?.newcomer == actor.id
  mood = if is_planned { Mood.hopeful } else { actor.mood }
  piece = shelves.piece(actor.id)

  <g
    class="resident"
    role="button"
    tabindex="0"
    aria-label={label(shelves, actor.id)}
    aria-pressed={session.selected == actor.id}
    on.click={session.select(actor.id)}
    on.keydown.enter={session.select(actor.id)}
    on.keydown.space.prevent={session.select(actor.id)}
    class.only-planned={is_planned}
    class.in-shadow={actor.is_in_shadow}
    style.translate="{actor.at.x}px {actor.at.y}px"
    style.--offbeat="{-730 * actor.id}ms"
  >
    <g class="figure {mood.name}">
      match piece.kind {
        :tub => <Tub piece={piece} mood={mood}/>
        :lid => <Lid
          piece={piece}
          mood={mood}
          is_seated={actor.is_seated}
          has_suitcase={actor.has_suitcase}
        />
      }
    </g>
  </g>
}

fn label(shelves: Shelves, id: Id) -> Text {
  owner = shelves.owners[id] else panic("that piece isn't in the cupboard")
  who = "{shelves.name(id)} ({session.name_of(owner)}), a {shelves.piece(id).description()}"
  partner = shelves.partners[id] else return "{who}, single"
  "{who}, with {shelves.name(partner)} for {shelves.hearts_of(id).with_noun("heart", "hearts")}"
}

// A tag is stuck to the edge of the shelf, except that a seated lid has its own overhead.
pub view NameTag(actor: Actor, shelves: Shelves) {
  piece = shelves.piece(actor.id)
  owner = shelves.owners[actor.id] else return
  now = shelves.hearts_of(actor.id)
  later = session.spoiler?.after.hearts_of(actor.id) else now
  hearts = if later == now { "♥{now}" } else { "♥{now}→{later}" }
  width = 20.0 + 8.5 * F64(piece.name.size) + 12.0 * F64(hearts.char_count())
  y = match piece.kind {
    :tub => 16.0
    :lid if actor.is_seated => -min(0.62 * radius(piece.size) + 9.0, 36.0)
    :lid if actor.is_squeezed_in => 1.22 * radius(piece.size) - 7.0
    :lid => 1.22 * radius(piece.size) + 16.0
  }

  <g
    class="name-tag {owner.name}"
    role="presentation"
    class.in-shadow={actor.is_in_shadow}
    class.selected={session.selected == actor.id}
    style.translate="{actor.at.x}px {actor.at.y + y}px"
    on.click={session.select(actor.id)}
  >
    <rect x={-width / 2.0} y="-10.5" width={width} height="21" rx="4"/>
    <text y="5">"{piece.name} "<tspan>{hearts}</tspan></text>
  </g>
}
