// The cupboard, with everyone in it.
import ./directing { direct }
import ./effects { Bubble, Effects }
import ./figures { Lid, Tub, radius }
import ./pieces { Id }
import ./scenery { Scenery }
import ./session
import ./shelves { Shelves }
import ./staging { Actor, Layout, actors }
import ./theater

fn layout_for_window() -> Layout {
  if Window.size().0 < 640 { :tall } else { :wide }
}

pub view Stage() {
  var layout = layout_for_window()
  live usual = actors(session.shelves, session.game.moves(), @layout)
  live placed = if theater.beat is some(current) {
    direct(@usual, current, @layout)
  } else {
    @usual
  }

  task follow_window {
    loop {
      await Window.wait_for(["resize"])
      @layout = layout_for_window()
    }
  }

  <div class="cupboard">
    <svg viewBox="0 0 {@layout.width} {@layout.height()}" role="group" aria-label="The cupboard">
      <Scenery layout={@layout}/>
      for actor in @placed { <Resident actor={actor} shelves={session.shelves}/> }
      if theater.beat is some(current) { <Effects beat={current} placed={@placed}/> }
    </svg>
    if theater.beat is some(current) {
      <Bubble key={current.scene} beat={current} placed={@placed} layout={@layout}/>
    }
  </div>
}

view Resident(actor: Actor, shelves: Shelves) {
  piece = shelves.piece(actor.id)

  <g
    class="resident"
    role="button"
    tabindex="0"
    aria-label={label(shelves, actor.id)}
    aria-pressed={session.selected == actor.id}
    on.click={session.select(actor.id)}
    on.keydown.enter={session.select(actor.id)}
    on.keydown.space.prevent={session.select(actor.id)}
    class.in-shadow={actor.is_in_shadow}
    style.translate="{actor.at.x}px {actor.at.y}px"
    style.--offbeat="{-730 * actor.id}ms"
  >
    <g class="figure {actor.mood.name}">
      match piece.kind {
        :tub => <Tub piece={piece} mood={actor.mood}/>
        :lid => <Lid
          piece={piece}
          mood={actor.mood}
          is_seated={actor.is_seated}
          has_suitcase={actor.has_suitcase}
        />
      }
    </g>
    <NameTag actor={actor} shelves={shelves}/>
  </g>
}

fn label(shelves: Shelves, id: Id) -> Text {
  owner = shelves.owners[id] else panic("that piece isn't in the cupboard")
  who = "{shelves.name(id)} ({session.name_of(owner)}), a {shelves.piece(id).description()}"
  partner = shelves.partners[id] else return "{who}, single"
  "{who}, with {shelves.name(partner)} for {shelves.hearts_of(id).with_noun("heart", "hearts")}"
}

// A tag is stuck to the edge of the shelf, except that a seated lid has its own overhead.
view NameTag(actor: Actor, shelves: Shelves) {
  piece = shelves.piece(actor.id)
  owner = shelves.owners[actor.id] else return
  width = 44.0 + 8.5 * F64(piece.name.size)
  y = match piece.kind {
    :tub => 16.0
    :lid if actor.is_seated => -0.62 * radius(piece.size) - 9.0
    :lid => 1.22 * radius(piece.size) + 16.0
  }

  <g class="name-tag {owner.name}" style.translate="0 {y}px">
    <rect x={-width / 2.0} y="-10.5" width={width} height="21" rx="4"/>
    <text y="5">"{piece.name} "<tspan>"♥{shelves.hearts_of(actor.id)}"</tspan></text>
  </g>
}
