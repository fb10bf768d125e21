// The sign that hangs over the cupboard all through a dream.
import icons { Icon }
import ./hindsight_state
import ./session
import ./theater { Dream }

pub view DreamBanner(dream: Dream) {
  turn = dream.game.turns[dream.first_episode - 1]
  who = if session.is_you(turn.player) { "you" } else { session.name_of(turn.player) }

  <div class="dream-banner" role="group" aria-label="Dream sequence">
    <p>
      <b>"Dream sequence "</b>
      "What if {who} had added {turn.newcomer_name()} in episode {dream.first_episode}?"
    </p>
    <button class="primary" id="wake-up" on.click={hindsight_state.wake_up()}>
      <Icon name={icons.alarm_clock}/>"Wake up"
    </button>
  </div>
}
