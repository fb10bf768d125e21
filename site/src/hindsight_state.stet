// Whether Hindsight is open, and its answer once that has come.
import worker
import widgets/dialog
import ./archive { SavedGame }
import ./deal { deal }
import ./hindsight { Choice, review }
import ./session
import ./theater

type Answer { game: SavedGame, choices: List<Choice> }

// Each of these names its game, so that neither can be taken for another's.
var asked_about: SavedGame? = none
var answer: Answer? = none

pub live is_open = @asked_about == session.as_saved

// This is none while it's thinking.
pub live choices: List<Choice>? = if @answer is some(found) and found.game == session.as_saved {
  found.choices
} else {
  none
}

pub fn open() { @asked_about = session.as_saved }

pub fn close() { @asked_about = none }

pub fn dream_of(choice: Choice) {
  theater.show_dream(choice.ending, choice.episode)
  Window.focus("wake-up")
  Window.scroll_to("scores")
}

// Hindsight was open when the dream began, so this goes back to the button that began it.
pub fn wake_up() {
  episode = theater.dream?.first_episode else return
  theater.stop()
  session.select(none)
  Window.focus("what-if-{episode}")
}

pub action play_from(episode: Int) {
  skip if running

  is_agreed = await dialog.confirm(
    "Play from episode {episode}?",
    detail: "The game goes back to just before that choice, and this ending is written out for good.",
    accept: "Rewrite the ending",
    decline: "Keep this ending",
    is_destructive: true,
  )
  if not is_agreed or not @is_open { return }
  session.go_back_to(episode)
  Window.focus("drawer")
  Window.scroll_to("scores")
}

task close_when_the_game_changes {
  restart on session.as_saved

  close()
}

task think {
  run while @is_open and @choices is none
  restart on session.as_saved

  // A page that has gone offline may not be able to load a worker, and then does the work itself.
  game = session.as_saved
  found = await worker.run(() => answer_for(game)) else answer_for(game)
  @answer = found
}

fn answer_for(game: SavedGame) -> Answer {
  Answer { game, choices: review(deal(game.deal_number), game.rival, game.moves) }
}
