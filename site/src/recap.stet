// The story so far, with the latest episode first.
import icons { Icon }
import ./game { Turn }
import ./narration { signed, synopsis }
import ./session
import ./shelves { Player }
import ./theater

pub view Recap(turns: List<Turn>) {
  <section class="panel recap">
    <h2>
      if theater.dream is none { "Previously, in the cupboard" } else { "Meanwhile, in real life" }
    </h2>
    <ol>
      for index, turn in reverse turns key index { <Episode number={index + 1} turn={turn}/> }
    </ol>
  </section>
}

view Episode(number: Int, turn: Turn) {
  <li>
    <header>
      <b>"{number}. {session.name_of(turn.player)} added {turn.newcomer_name()}"</b>
      for player in Player.all {
        <span class="tag {player.name}">
          <span class="sr-only">"{session.name_of(player)} "</span>{signed(turn.gain(player))}
        </span>
      }
    </header>
    <p>{synopsis(turn).join(" ")}</p>
    <button
      class="ghost icon small"
      aria-label="Rewatch episode {number}"
      data-tip="Rewatch"
      on.click={rewatch(number)}
    >
      <Icon name={icons.tv_minimal_play}/>
    </button>
  </li>
}

// On a phone, the cupboard is a long way above this list.
fn rewatch(episode: Int) {
  session.rewatch(episode)
  Window.scroll_into_view("dresser")
}
