// The Hindsight panel, under the closing credits.
import fields
import icons { Icon }
import extra/data_table
import ./hindsight { Choice, Moral, Pick, moral_for }
import ./hindsight_state
import ./session
import ./shelves { Player }

pub view HindsightButton() {
  <button
    id="open-hindsight"
    on.click={
      hindsight_state.open()
      Window.focus("hindsight")
      Window.scroll_to("hindsight")
    }
  >
    <Icon name={icons.glasses}/>"Hindsight"
  </button>
}

pub view Hindsight() {
  <section class="panel hindsight" aria-labelledby="hindsight">
    <header>
      <h2 id="hindsight" tabindex="-1">"In hindsight"</h2>
      // The scoreboard is out of sight from here, as on waking from a dream.
      for player in Player.all {
        <span class="tag {player.name}">
          <span class="sr-only">"{session.name_of(player)} "</span>
          "♥{session.shelves.score(player)}"
        </span>
      }
      <button
        class="ghost icon"
        aria-label="Close Hindsight"
        on.click={
          hindsight_state.close()
          Window.focus("open-hindsight")
        }
      >
        <Icon name={icons.x}/>
      </button>
    </header>
    <div class="morals" role="status">
      if hindsight_state.choices is some(choices) {
        for player in people() { <p>{moral_in_words(player, moral_of(player, choices))}</p> }
      } else {
        <p><span class="spinner"></span>"Thinking of all that might have been…"</p>
      }
    </div>
    <p class="supposing">{supposition()}</p>
    if hindsight_state.choices is some(choices) { <Choices choices={choices}/> }
  </section>
}

fn people() -> List<Player> {
  if session.rival is none { [:first, :second] } else { [:first] }
}

fn moral_of(player: Player, choices: [Choice]) -> Moral {
  moral_for(player, session.game.leader(), choices)
}

const counts: List<Text> = ["None", "One", "Two", "Three", "Four", "All five"]

fn moral_in_words(player: Player, moral: Moral) -> Text {
  name = session.name_of(player)
  whose = if session.is_you(player) { "Your" } else { "{name}'s" }
  their = if session.is_you(player) { "your" } else { whose }
  match moral {
    :won(5) => "{counts[5]} of {their} choices were best."
    :won(count) =>
      "{counts[count]} of {their} five choices {if count > 1 { "were" } else { "was" }} best."
    :could_have_won(episode) => "{whose} last chance to win was episode {episode}."
    :could_have_drawn(episode) =>
      "No win was in reach. {whose} last chance to draw was episode {episode}."
    :could_only_draw => "{name} never had a chance to win."
    :could_only_lose => "{name} never had a chance to win or draw."
  }
}

fn supposition() -> Text {
  rival =
    session.rival else return "Each result supposes that you both play perfectly from then on."
  "Each result supposes that you play your best from then on. {rival.title} answers just as in a real game."
}

// The table only needs to know a row's place, since each cell is drawn here.
data Row { at: Int }
Row is fields.Fields

view Choices(choices: List<Choice>) {
  live rows = List.filled_by(choices.size, at => Row { at })
  live columns = [
    data_table.column("episode", "Ep.", has_data: false),
    data_table.column("played", "Played", cell_class: "wrap", has_data: false),
    data_table.column("best", "Best", cell_class: "wrap", has_data: false),
  ]
  live table = data_table.table(@rows, row => "{row.at}", @columns)

  <data_table.Table table={@table} class="choices" label="Each choice" cards={false}>
    view cell(row, field) {
      choice = choices.get(row.at) else return
      match field {
        "episode" => <span class="tag {choice.player.name}">"{choice.episode}"</span>
        "played" => <Played choice={choice}/>
        else => <Best choice={choice} moral={moral_of(choice.player, choices)}/>
      }
    }
  </data_table.Table>
}

view Played(choice: Choice) {
  if session.rival is none { <small>{session.name_of(choice.player)}</small> }
  <Outcome pick={choice.played}/>
  <button
    class="small"
    aria-label="Play from here, episode {choice.episode}"
    on.click={hindsight_state.play_from(choice.episode)}
  >
    "Play from here"
  </button>
}

view Best(choice: Choice, moral: Moral) {
  if moral.last_chance() == choice.episode { <small class="last-chance">"Last chance"</small> }
  if choice.was_best() {
    <p class="praise">"♥ None better!"</p>
  } else {
    <Outcome pick={choice.best}/>
    <button
      class="small"
      id="what-if-{choice.episode}"
      aria-label="What if? Episode {choice.episode}"
      on.click={hindsight_state.dream_of(choice)}
    >
      <Icon name={icons.cloud_moon}/>"What if?"
    </button>
  }
}

view Outcome(pick: Pick) {
  <p>
    <b>{session.shelves.name(pick.piece)}</b>", "
    <span class="margin">{margin_in_words(pick.margin)}</span>
  </p>
}

fn margin_in_words(margin: Int) -> Text {
  if margin > 0 { "win by {margin}" } else if margin < 0 { "lose by {-margin}" } else { "draw" }
}
