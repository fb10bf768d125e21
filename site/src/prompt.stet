// The strip between the cupboard and the drawer, which says what's going on and what to do next.
import ./session

pub view Prompt() {
  <div class="prompt" tabindex="-1">
    <p role="status">{message()}</p>
    if session.phase == :choosing
        and session.selected is some(id)
        and not session.shelves.holds(id) {
      <button class="primary" on.click={session.introduce_selected()}>
        "Introduce {session.shelves.name(id)}"
      </button>
    }
  </div>
}

fn message() -> Text {
  mover = session.name_of(session.game.player_to_move())
  match session.phase {
    :choosing if session.rival is none => "{mover}, pick a newcomer from the drawer."
    :choosing => "Your turn. Pick a newcomer from the drawer."
    :rummaging => "{mover} is rummaging for someone to break up your household…"
    :over => verdict()
  }
}

fn verdict() -> Text {
  shelves = session.shelves
  winner = session.game.leader() else return "It's a draw, at {shelves.score(:first)} hearts each."
  wins = if session.rival is not none and winner == :first { "win" } else { "wins" }
  "{session.name_of(winner)} {wins}, by {shelves.score(winner)} hearts to {shelves.score(winner.other())}."
}
