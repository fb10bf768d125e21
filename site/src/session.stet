// The game that's being played, and everything that changes it.
import ./address
import ./archive { SavedGame }
import ./conflicts { save_or_catch_up }
import ./deal { DealNumber, deal }
import ./game { Game, Turn, replay }
import ./pieces { Id }
import ./rival { Rival }
import ./saving
import ./settings
import ./shelves { Player }
import ./theater

const rummage_time = 110ms

pub var deal_number = conflicts.last_seen.deal_number
pub var rival = conflicts.last_seen.rival
pub var game = replay(deal(@deal_number), conflicts.last_seen.moves)
pub var selected: Id? = none
var touched: Id? = none

// A new key gives a fresh stage, where the pieces make an entrance and don't slide over from the
// last game's places. A link's game gets one.
pub var stage_key = 0

pub live as_saved = SavedGame { deal_number: @deal_number, rival: @rival, moves: @game.moves() }

// The game that the cupboard and the scoreboard show. Nothing saves it.
pub live staged: Game = theater.dream?.game else @game

// What's on the screen, which is behind the game while an episode plays.
pub live shelves = theater.beat?.shelves else @staged.cupboard.shelves

// A dream's turns are only counted as they come.
pub live turns_taken: List<Turn> = if theater.dream is none {
  @game.turns
} else {
  @staged.turns[..theater.episode]
}

pub type Phase = choosing | watching | rummaging | over | dream_over

pub live phase: Phase = if theater.beat is not none {
  :watching
} else if theater.dream is not none {
  :dream_over
} else if @game.is_over() {
  :over
} else if @rival is not none and @game.player_to_move() == :second {
  :rummaging
} else {
  :choosing
}

// The latest turn is left out during its first showing, so as not to give away the ending.
pub live aired: List<Turn> =
  @game.turns[..@game.turns.size - if theater.is_premiere { 1 } else { 0 }]

// The turn that the player is thinking of taking.
pub live plan: Turn? = if @phase == :choosing and @selected is some(id) {
  @game.foresee(id)
} else {
  none
}

pub live spoiler: Turn? = if settings.shows_spoilers { @plan } else { none }

// The piece that the rival has its hand on.
pub live considered = if @phase == :rummaging { @touched } else { none }

pub fn is_you(player: Player) -> Bool { @rival is not none and player == :first }

pub fn name_of(player: Player) -> Text {
  match (@rival, player) {
    (some(_), :first) => "You"
    (some(opponent), :second) => opponent.title
    (none, _) => "Player {Int(player) + 1}"
  }
}

pub fn select(id: Id?) { @selected = id }

pub fn introduce_selected() {
  if @plan is some(turn) { play(turn.newcomer) }
}

fn play(newcomer: Id) {
  if not @game.play(newcomer) { return }
  @selected = none
  theater.show(@game.turns[@game.turns.size - 1], @game.turns.size)
  save_or_catch_up(conflicts.last_seen)
}

pub fn start(number: DealNumber, opponent: Rival?) {
  open(SavedGame { deal_number: number, rival: opponent, moves: [] })
  save_or_catch_up(saving.archive.find(number))
}

pub fn resume(take saved: SavedGame) {
  open(saved)
  save_or_catch_up(saved)
}

// Puts a link's game in the place of this one, which is in the same cupboard.
pub fn take_up(linked: SavedGame) {
  @stage_key += 1
  open(linked)
  save_or_catch_up(conflicts.last_seen)
}

// Goes back to the last choice that a person made.
pub fn undo() {
  if @game.turns.is_empty() { return }
  count = if @rival is not none and @game.player_to_move() == :first { 2 } else { 1 }
  rewind(@game.turns.size - count)
}

// Goes back to just before this episode's choice.
pub fn go_back_to(episode: Int) { rewind(episode - 1) }

// Takes back all but the first so many turns.
fn rewind(turns: Int) {
  open(SavedGame { ..@as_saved, moves: @game.moves()[..turns] })
  save_or_catch_up(conflicts.last_seen)
}

// Shows this game, and doesn't save it.
pub fn open(saved: SavedGame) {
  @deal_number = saved.deal_number
  @rival = saved.rival
  @game = replay(deal(saved.deal_number), saved.moves)
  @selected = none
  theater.stop()
}

// Episodes are numbered from 1.
pub fn rewatch(episode: Int) {
  if @game.turns.get(episode - 1) is some(turn) { theater.show(turn, episode, is_rerun: true) }
}

task remember_cupboard {
  restart on @deal_number

  address.stay_in(@deal_number)
}

task take_rivals_turn {
  run while @phase == :rummaging
  restart on @game  // Another game may be opened in which it's also the rival's turn.

  opponent = @rival else return
  for id in @shelves.spares_in_order() {
    @touched = id
    await sleep(rummage_time)
  }

  choice = opponent.choose(@game) else return
  @touched = choice
  await sleep(rummage_time * 6)
  play(choice)
}
