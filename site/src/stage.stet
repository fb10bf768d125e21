// The cupboard, with everyone in it.
import ./dialogue { Line, line_of }
import ./directing { direct }
import ./effects { Bubble, Effects, GossipTrail }
import ./finale { Confetti }
import ./gossip { confession }
import ./resident { NameTag, Resident }
import ./scenery { Scenery }
import ./session
import ./shelves { Shelves }
import ./spoilers { Arrows }
import ./staging { Actor, Layout, actors }
import ./theater

fn layout_for_window() -> Layout {
  if Window.size().0 < 640 { :tall } else { :wide }
}

pub view Stage() {
  var layout = layout_for_window()
  live shelves = session.plan?.on_arrival() else session.shelves
  live arrivals = session.staged.moves()
    + if session.plan is some(turn) { [turn.newcomer] } else { [] }
  live usual = actors(@shelves, @arrivals, @layout)
  live placed = if theater.beat is some(current) {
    direct(@usual, current, @layout)
  } else {
    @usual
  }

  task follow_window {
    loop {
      await Window.wait_for(["resize"])
      @layout = layout_for_window()
    }
  }

  <div class="cupboard" class.hazy={theater.dream is not none}>
    <svg viewBox="0 0 {@layout.width} {@layout.height()}" role="group" aria-label="The cupboard">
      <Scenery layout={@layout}/>
      for actor in @placed { <Resident actor={actor} shelves={@shelves}/> }
      if theater.beat is some(current) { <Effects beat={current} placed={@placed}/> }
      if session.spoiler is some(turn) {
        <Arrows key={turn.newcomer} turn={turn} placed={@placed} layout={@layout}/>
      }
      if session.phase == :over { <Confetti layout={@layout}/> }
      if theater.beat is none and current_line(@layout) is some(line) {
        <GossipTrail
          key={line}
          speaker={line.speaker}
          shelves={@shelves}
          placed={@placed}
          layout={@layout}
        />
      }
      // The tags come last, so that nothing hides them.
      for actor in @placed { <NameTag actor={actor} shelves={@shelves}/> }
    </svg>
    if current_line(@layout) is some(line) {
      <Bubble
        key={line}
        line={line}
        shelves={@shelves}
        placed={@placed}
        layout={@layout}
        is_gossip={theater.beat is none}
      />
    }
  </div>
}

// Between episodes, whoever is selected speaks. Before the first, a lid near the top drops a hint.
fn current_line(layout: Layout) -> Line? {
  if theater.beat is some(beat) { return line_of(beat) }
  shelves = session.shelves
  if session.selected is some(id) {
    return if shelves.holds(id) { confession(shelves, id) } else { none }
  }

  if not session.game.turns.is_empty() { return none }
  tubs = shelves.residents(:tub)
  lids = [tubs[0], tubs[layout.tub_shelves]].filter_map(tub => shelves.partners[tub])
  confession(shelves, try lids.min_by(lid => shelves.hearts_of(lid)))
}
