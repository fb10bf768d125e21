// The strip between the cupboard and the drawer, which says what's going on and what to do next.
import icons { Icon }
import ./game { Turn, turn_count }
import ./narration { caption_of, forecast, signed }
import ./session
import ./shelves { Player }
import ./theater
import ./toolbar { offer_new_game }

pub view Prompt() {
  <div class="prompt" tabindex="-1">
    <div><small>{heading()}</small><p role="status">{message()}</p></div>
    if session.phase == :watching { <EpisodeControls/> }
    if session.phase == :over {
      <button class="primary" on.click={offer_new_game()}>"Play again"</button>
    }
    if session.plan is some(turn) {
      <button class="primary" on.click={session.introduce_selected()}>
        "Introduce {turn.newcomer_name()}"
      </button>
    }
  </div>
}

view EpisodeControls() {
  pause = if theater.is_paused { "Resume" } else { "Pause" }

  <button class="icon" aria-label={pause} data-tip={pause} on.click={theater.toggle_pause()}>
    <Icon name={if theater.is_paused { icons.play } else { icons.pause }}/>
  </button>
  <button class="icon" aria-label="Next line" data-tip="Next line" on.click={theater.next_beat()}>
    <Icon name={icons.step_forward}/>
  </button>
  <button on.click={theater.skip()}>"Skip"</button>
}

fn heading() -> Text {
  match session.phase {
    :choosing | :rummaging => "Episode {session.game.turns.size + 1} of {turn_count}"
    :watching => {
      turn = session.staged.turns[theater.episode - 1]
      kind = if theater.dream is none { "Episode" } else { "Dream episode" }
      "{kind} {theater.episode}: {session.name_of(turn.player)} added {turn.newcomer_name()}"
    }
    :over => "The end"
    :dream_over => "The end of the dream"
  }
}

fn message() -> Text {
  mover = session.name_of(session.game.player_to_move())
  match session.phase {
    :choosing if session.spoiler is some(turn) => "{forecast(turn)} {gains(turn)}."
    :choosing if session.plan is some(turn) =>
      "Will {turn.newcomer_name()} find love? The lists have all the clues."
    :choosing if session.rival is none => "{mover}, pick a newcomer from the drawer."
    :choosing => "Your turn. Pick a newcomer from the drawer."
    :watching => theater.beat.map(caption_of) else ""
    :rummaging => "{mover} is rummaging for someone to break up your household…"
    :over => verdict()
    :dream_over => "{verdict()} But it was all a dream."
  }
}

fn gains(turn: Turn) -> Text {
  Player.all.map(player => "{session.name_of(player)} {signed(turn.gain(player))}").join(", ")
}

fn verdict() -> Text {
  shelves = session.shelves
  winner =
    session.staged.leader() else return "It's a draw, at {shelves.score(:first)} hearts each."
  wins = if session.is_you(winner) { "win" } else { "wins" }
  "{session.name_of(winner)} {wins}, by {shelves.score(winner)} hearts to {shelves.score(winner.other())}."
}
