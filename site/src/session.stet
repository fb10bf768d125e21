// The game that's being played, and everything that changes it.
import storage
import widgets/toasts
import ./address
import ./archive { SavedGame }
import ./deal { DealNumber, deal }
import ./game { Game, Turn, replay }
import ./pieces { Id }
import ./rival { Rival }
import ./saving
import ./settings
import ./shelves { Player }
import ./theater

const rummage_time = 110ms

// A tab that takes longer than this to hear of another's change has stalled.
const longest_delay = 1s

// The saved game, as this tab last read or wrote it.
var last_seen = saving.load(address.cupboard())
var loaded_at: Moment? = none

// The game that this tab last saved, if it has turned out that another tab had got in first.
pub var overruled: SavedGame? = none

pub var deal_number = @last_seen.deal_number
pub var rival = @last_seen.rival
pub var game = replay(deal(@deal_number), @last_seen.moves)
pub var selected: Id? = none
var touched: Id? = none

// The pieces of a link's game make an entrance of their own, and don't slide over from the last's.
pub var links_taken_up = 0

pub live as_saved = SavedGame { deal_number: @deal_number, rival: @rival, moves: @game.moves() }

// The game that the cupboard and the scoreboard show. Nothing saves it.
pub live staged: Game = theater.dream?.game else @game

// What's on the screen, which is behind the game while an episode plays.
pub live shelves = theater.beat?.shelves else @staged.cupboard.shelves

// A dream's turns are only counted as they come.
pub live turns_taken: List<Turn> = if theater.dream is none {
  @game.turns
} else {
  @staged.turns[..theater.episode]
}

pub type Phase = choosing | watching | rummaging | over | dream_over

pub live phase: Phase = if theater.beat is not none {
  :watching
} else if theater.dream is not none {
  :dream_over
} else if @game.is_over() {
  :over
} else if @rival is not none and @game.player_to_move() == :second {
  :rummaging
} else {
  :choosing
}

// The latest turn is left out during its first showing, so as not to give away the ending.
pub live aired: List<Turn> =
  @game.turns[..@game.turns.size - if theater.is_premiere { 1 } else { 0 }]

// The turn that the player is thinking of taking.
pub live plan: Turn? = if @phase == :choosing and @selected is some(id) {
  @game.foresee(id)
} else {
  none
}

pub live spoiler: Turn? = if settings.shows_spoilers { @plan } else { none }

// The piece that the rival has its hand on.
pub live considered = if @phase == :rummaging { @touched } else { none }

pub fn is_you(player: Player) -> Bool { @rival is not none and player == :first }

pub fn name_of(player: Player) -> Text {
  match (@rival, player) {
    (some(_), :first) => "You"
    (some(opponent), :second) => opponent.title
    (none, _) => "Player {Int(player) + 1}"
  }
}

pub fn select(id: Id?) { @selected = id }

pub fn introduce_selected() {
  if @plan is some(turn) { play(turn.newcomer) }
}

fn play(newcomer: Id) {
  if not @game.play(newcomer) { return }
  @selected = none
  theater.show(@game.turns[@game.turns.size - 1], @game.turns.size)
  save(@last_seen)
}

pub fn start(number: DealNumber, opponent: Rival?) {
  open(SavedGame { deal_number: number, rival: opponent, moves: [] })
  save(saving.archive.find(number))
}

pub fn resume(take saved: SavedGame) {
  open(saved)
  save(saved)
}

// Puts a link's game in the place of this one, which is in the same cupboard.
pub fn take_up(linked: SavedGame) {
  @links_taken_up += 1
  open(linked)
  save(@last_seen)
}

// Goes back to the last choice that a person made.
pub fn undo() {
  if @game.turns.is_empty() { return }
  count = if @rival is not none and @game.player_to_move() == :first { 2 } else { 1 }
  rewind(@game.turns.size - count)
}

// Goes back to just before this episode's choice.
pub fn go_back_to(episode: Int) { rewind(episode - 1) }

// Takes back all but the first so many turns.
fn rewind(turns: Int) {
  open(SavedGame { ..@as_saved, moves: @game.moves()[..turns] })
  save(@last_seen)
}

fn open(saved: SavedGame) {
  @deal_number = saved.deal_number
  @rival = saved.rival
  @game = replay(deal(saved.deal_number), saved.moves)
  @selected = none
  theater.stop()
}

// If another tab has changed the game since it was `seen`, this one gives way and catches up.
fn save(seen: SavedGame?) {
  @overruled = none
  catch_up_with(saving.save(@as_saved, seen))
}

fn catch_up_with(standing: SavedGame) {
  if standing != @as_saved {
    open(standing)
    toasts.show("This game went on in another tab. Here's how it stands now.")
  }

  @last_seen = standing
}

live other_tabs = storage.watch(saving.key_prefix, on.outside_change: hear_other_tabs())

// A tab catches up unasked if its game was overruled, or if it was loading or stalled. Otherwise it
// waits for its next change, so that its rival doesn't take the turns in another tab's game.
fn hear_other_tabs() {
  known = saving.archive.save_in(@deal_number)
  saving.reread_every_key()
  standing = saving.archive.save_in(@deal_number) else return
  if standing == known { return }
  if known is some(lost) and not standing.follows(lost) {
    if standing.game != lost.game { @overruled = lost.game }
    catch_up_soon()
  } else if standing.history.get(known?.history.size else 0) is some(changed_at) {
    listening_since = max(@loaded_at else Clock.now(), Clock.now() - longest_delay)
    if changed_at < listening_since.ms() { catch_up_soon() }
  }
}

// A tab that wakes hears of the changes that it missed one by one, so this waits for the last.
action catch_up_soon() {
  restart if running

  await sleep(100ms)
  if saving.archive.find(@deal_number) is some(standing) and standing != @last_seen {
    catch_up_with(standing)
  }
}

task note_when_loaded {
  await next_draw()
  @loaded_at = Clock.now()
}

// Episodes are numbered from 1.
pub fn rewatch(episode: Int) {
  if @game.turns.get(episode - 1) is some(turn) { theater.show(turn, episode, is_repeat: true) }
}

task remember_cupboard {
  restart on @deal_number

  address.stay_in(@deal_number)
}

task take_rivals_turn {
  run while @phase == :rummaging
  restart on @game  // Another game may be opened in which it's also the rival's turn.

  opponent = @rival else return
  for id in @shelves.spares(:lid) + @shelves.spares(:tub) {
    @touched = id
    await sleep(rummage_time)
  }

  choice = opponent.choose(@game) else return
  @touched = choice
  await sleep(rummage_time * 6)
  play(choice)
}
