// The cupboard, with everyone in it.
import ./dialogue { Line, line_of }
import ./directing { direct }
import ./effects { Bubble, Effects }
import ./faces { Mood }
import ./figures { Lid, Tub, radius }
import ./finale { Confetti }
import ./gossip { confession }
import ./pieces { Id }
import ./scenery { Scenery }
import ./session
import ./shelves { Shelves }
import ./spoilers { Arrows }
import ./staging { Actor, Layout, actors }
import ./theater

fn layout_for_window() -> Layout {
  if Window.size().0 < 640 { :tall } else { :wide }
}

pub view Stage() {
  var layout = layout_for_window()
  live shelves = session.plan?.on_arrival() else session.shelves
  live arrivals = session.game.moves()
    + if session.plan is some(turn) { [turn.newcomer] } else { [] }
  live usual = actors(@shelves, @arrivals, @layout)
  live placed = if theater.beat is some(current) {
    direct(@usual, current, @layout)
  } else {
    @usual
  }

  task follow_window {
    loop {
      await Window.wait_for(["resize"])
      @layout = layout_for_window()
    }
  }

  <div class="cupboard">
    <svg viewBox="0 0 {@layout.width} {@layout.height()}" role="group" aria-label="The cupboard">
      <Scenery layout={@layout}/>
      for actor in @placed { <Resident actor={actor} shelves={@shelves}/> }
      if theater.beat is some(current) { <Effects beat={current} placed={@placed}/> }
      if session.spoiler is some(turn) {
        <Arrows key={turn.newcomer} turn={turn} placed={@placed}/>
      }
      if session.phase == :over { <Confetti layout={@layout}/> }
      // The tags come last, so that nothing hides them.
      for actor in @placed { <NameTag actor={actor} shelves={@shelves}/> }
    </svg>
    if current_line() is some(line) {
      <Bubble key={line} line={line} shelves={@shelves} placed={@placed} layout={@layout}/>
    }
  </div>
}

// Between episodes, whoever is selected speaks. Before the first, the top left lid drops a hint.
fn current_line() -> Line? {
  if theater.beat is some(beat) { return line_of(beat) }
  shelves = session.shelves
  if session.selected is some(id) {
    return if shelves.holds(id) { confession(shelves, id) } else { none }
  }

  if not session.game.turns.is_empty() { return none }
  confession(shelves, try shelves.partners[try shelves.residents(:tub).first()])
}

view Resident(actor: Actor, shelves: Shelves) {
  is_planned = session.plan?.newcomer == actor.id
  mood = if is_planned { Mood.hopeful } else { actor.mood }
  piece = shelves.piece(actor.id)

  <g
    class="resident"
    role="button"
    tabindex="0"
    aria-label={label(shelves, actor.id)}
    aria-pressed={session.selected == actor.id}
    on.click={session.select(actor.id)}
    on.keydown.enter={session.select(actor.id)}
    on.keydown.space.prevent={session.select(actor.id)}
    class.only-planned={is_planned}
    class.in-shadow={actor.is_in_shadow}
    style.translate="{actor.at.x}px {actor.at.y}px"
    style.--offbeat="{-730 * actor.id}ms"
  >
    <g class="figure {mood.name}">
      match piece.kind {
        :tub => <Tub piece={piece} mood={mood}/>
        :lid => <Lid
          piece={piece}
          mood={mood}
          is_seated={actor.is_seated}
          has_suitcase={actor.has_suitcase}
        />
      }
    </g>
  </g>
}

fn label(shelves: Shelves, id: Id) -> Text {
  owner = shelves.owners[id] else panic("that piece isn't in the cupboard")
  who = "{shelves.name(id)} ({session.name_of(owner)}), a {shelves.piece(id).description()}"
  partner = shelves.partners[id] else return "{who}, single"
  "{who}, with {shelves.name(partner)} for {shelves.hearts_of(id).with_noun("heart", "hearts")}"
}

// A tag is stuck to the edge of the shelf, except that a seated lid has its own overhead.
view NameTag(actor: Actor, shelves: Shelves) {
  piece = shelves.piece(actor.id)
  owner = shelves.owners[actor.id] else return
  now = shelves.hearts_of(actor.id)
  later = session.spoiler?.after.hearts_of(actor.id) else now
  hearts = if later == now { "♥{now}" } else { "♥{now}→{later}" }
  width = 20.0 + 8.5 * F64(piece.name.size) + 12.0 * F64(hearts.char_count())
  y = match piece.kind {
    :tub => 16.0
    :lid if actor.is_seated => -0.62 * radius(piece.size) - 9.0
    :lid => 1.22 * radius(piece.size) + 16.0
  }

  <g
    class="name-tag {owner.name}"
    role="presentation"
    class.in-shadow={actor.is_in_shadow}
    class.selected={session.selected == actor.id}
    style.translate="{actor.at.x}px {actor.at.y + y}px"
    on.click={session.select(actor.id)}
  >
    <rect x={-width / 2.0} y="-10.5" width={width} height="21" rx="4"/>
    <text y="5">"{piece.name} "<tspan>{hearts}</tspan></text>
  </g>
}
