// Plays an episode a beat at a time. The game has already settled by then, so nothing here can
// change how it comes out.
import ./dialogue { line_of }
import ./game { Game, Turn }
import ./settings
import ./sound { play_cue }
import ./story { Beat, beats_of }

// A game that never happened, which is shown from one of its episodes to its end.
pub data Dream { game: Game, first_episode: Int }

var beats: List<Beat> = []
var position = 0
var is_rerun = false
pub var episode = 0
pub var is_paused = false
pub var dream: Dream? = none

// This is none between episodes.
pub live beat: Beat? = @beats.get(@position)
pub live is_premiere = @beat is not none and not @is_rerun and @dream is none

pub fn show(turn: Turn, number: Int, is_rerun: Bool = false) {
  cue(turn, number)
  @is_rerun = is_rerun
  @is_paused = false
  @dream = none
}

pub fn show_dream(game: Game, first_episode: Int) {
  show(game.turns[first_episode - 1], first_episode)
  @dream = Dream { game, first_episode }
}

fn cue(turn: Turn, number: Int) {
  @beats = beats_of(turn)
  @position = 0
  @episode = number
}

pub fn next_beat() {
  @position += 1
  if @beat is none { dream_on() }
}

pub fn skip() {
  @beats.clear()
  @is_paused = false
  dream_on()
}

// A dream goes straight on to its next episode, and rests after its last.
fn dream_on() {
  if @dream is some(current) and current.game.turns.get(@episode) is some(turn) {
    cue(turn, @episode + 1)
  }
}

pub fn stop() {
  @beats.clear()
  @dream = none
}

pub fn toggle_pause() { @is_paused = not @is_paused }

task advance {
  run while @beat is not none and not @is_paused
  restart on @beat

  current = @beat else return
  await sleep(if settings.is_brisk { reading_time(current) / 2 } else { reading_time(current) })
  next_beat()
}

task accompany {
  run while settings.has_sound
  restart on @beat

  if @beat is some(current) { play_cue(current.scene) }
}

fn reading_time(current: Beat) -> Duration { 1100ms + 30ms * line_of(current).words.char_count() }
