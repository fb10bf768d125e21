// One piece in the cupboard, and its name tag.
import ./faces { Mood }
import ./figures { Lid, Tub }
import ./pieces { Id }
import ./session
import ./shelves { Shelves }
import ./staging { Actor, tag_height, tag_of }

pub view Resident(actor: Actor, shelves: Shelves) {
  is_planned = session.plan?.newcomer == actor.id
  mood = if is_planned { Mood.hopeful } else { actor.mood }
  piece = shelves.piece(actor.id)

  <g
    class="resident"
    role="button"
    tabindex="0"
    aria-label={label(shelves, actor.id)}
    aria-pressed={session.selected == actor.id}
    on.click={session.select(actor.id)}
    on.keydown.enter={session.select(actor.id)}
    on.keydown.space.prevent={session.select(actor.id)}
    class.only-planned={is_planned}
    class.in-shadow={actor.is_in_shadow}
    style.translate="{actor.at.x}px {actor.at.y}px"
    style.--offbeat="{-730 * actor.id}ms"
  >
    <g class="entrance">
      <g class="figure {mood.name}">
        match piece.kind {
          :tub => <Tub piece={piece} mood={mood}/>
          :lid => <Lid
            piece={piece}
            mood={mood}
            is_seated={actor.is_seated}
            has_suitcase={actor.has_suitcase}
          />
        }
      </g>
    </g>
  </g>
}

fn label(shelves: Shelves, id: Id) -> Text {
  owner = shelves.owners[id] else panic("that piece isn't in the cupboard")
  who = "{shelves.name(id)} ({session.name_of(owner)}), a {shelves.piece(id).description()}"
  partner = shelves.partners[id] else return "{who}, single"
  "{who}, with {shelves.name(partner)} for {shelves.hearts_of(id).with_noun("heart", "hearts")}"
}

pub view NameTag(actor: Actor, shelves: Shelves) {
  owner = shelves.owners[actor.id] else return
  tag = tag_of(actor, shelves, session.spoiler?.after.hearts_of(actor.id))

  <g
    class="name-tag {owner.name}"
    role="presentation"
    class.in-shadow={actor.is_in_shadow}
    class.selected={session.selected == actor.id}
    style.translate="{tag.center.x}px {tag.center.y}px"
    on.click={session.select(actor.id)}
  >
    <g class="entrance">
      <path class="pointer" d="M-16 0L0 {tag.tip}L16 0Z"/>
      <rect
        x={-tag.width / 2.0}
        y={-tag_height / 2.0}
        width={tag.width}
        height={tag_height}
        rx="4"
      />
      // This one has no edge, and hides the label's where the pointer joins it.
      <path d="M-16 0L0 {tag.tip}L16 0Z"/>
      <text y="5">"{shelves.name(actor.id)} "<tspan>{tag.hearts}</tspan></text>
    </g>
  </g>
}
