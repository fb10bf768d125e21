// Plays an episode a beat at a time. The game has already settled by then, so nothing here can
// change how it comes out.
import ./dialogue { line_of }
import ./game { Turn }
import ./settings
import ./sound { play_cue }
import ./story { Beat, beats_of }

var beats: List<Beat> = []
var position = 0
var is_rerun = false
pub var episode = 0
pub var is_paused = false

// This is none between episodes.
pub live beat: Beat? = @beats.get(@position)
pub live is_premiere = @beat is not none and not @is_rerun

pub fn show(turn: Turn, number: Int, is_repeat: Bool = false) {
  @beats = beats_of(turn)
  @position = 0
  @episode = number
  @is_rerun = is_repeat
  @is_paused = false
}

pub fn next_beat() { @position += 1 }

pub fn stop() { @beats.clear() }

pub fn toggle_pause() { @is_paused = not @is_paused }

task advance {
  run while @beat is not none and not @is_paused
  restart on @beat

  current = @beat else return
  await sleep(if settings.is_brisk { reading_time(current) / 2 } else { reading_time(current) })
  next_beat()
}

task accompany {
  run while settings.has_sound
  restart on @beat

  if @beat is some(current) { play_cue(current.scene) }
}

fn reading_time(current: Beat) -> Duration { 1100ms + 30ms * line_of(current).words.char_count() }
