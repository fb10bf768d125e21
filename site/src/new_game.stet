// The dialog in which to choose an opponent and a cupboard.
import widgets/dialog
import ./archive { SavedGame }
import ./deal { DealNumber }
import ./rival { Rival }
import ./saving { random_deal }
import ./session

table blurb(rival: Rival) -> Str {
  :kevin    => "Your roommate. He doesn't plan ahead. He just wants you to be unhappy."
  :marge    => "Only visiting. She looks after her own, and expects your best reply."
  :landlady => "She has seen it all before, and thinks four turns ahead."
}

pub view NewGame(on.close) {
  var rival = session.rival
  var number: DealNumber? = random_deal()
  live elsewhere =
    saving.archive.unfinished().filter(game => game.deal_number != session.deal_number)

  fn start(cupboard: DealNumber) {
    session.start(cupboard, @rival)
    on.close()
  }

  <dialog.Dialog aria-label="Choose a game" on.close={on.close()}>
    // allow(unchecked-edit): The number starts as a random one, and not as a saved one.
    <form on.submit={start(form)}>
      <h2>"Who shares your kitchen?"</h2>
      for choice in Rival.all {
        <Opponent
          title={choice.title}
          about={blurb(choice)}
          is_chosen={@rival == choice}
          on.choose={@rival = choice}
        />
      }
      <Opponent
        title="A friend"
        about="For now. You take turns on this screen."
        is_chosen={@rival is none}
        on.choose={@rival = none}
      />
      <label>
        "Cupboard number"
        <input
          name="cupboard"
          aria-label="Cupboard number"
          inputmode="numeric"
          required
          value={edit @number}
        />
        <small>"Enter {session.deal_number} to have the same pieces again."</small>
      </label>
      if @number is some(cupboard) and warning_for(cupboard) is some(warning) {
        <p role="status">{warning}</p>
      }
      if not @elsewhere.is_empty() {
        <details>
          <summary>"Or go back to an unfinished game"</summary>
          for game in @elsewhere key game.deal_number {
            <button
              type="button"
              on.click={
                session.resume(game)
                on.close()
              }
            >
              {label(game)}
            </button>
          }
        </details>
      }
      <footer>
        <button type="button" on.click={on.close()}>"Cancel"</button>
        <button class="primary">"Open the cupboard"</button>
      </footer>
    </form>
  </dialog.Dialog>
}

fn warning_for(cupboard: DealNumber) -> Text? {
  progress = try saving.archive.find(cupboard)?.progress()
  if progress == :unstarted { return none }
  "This will replace your {progress.name} game in that cupboard."
}

fn label(game: SavedGame) -> Text {
  "Cupboard {game.deal_number} with {game.opponent()}, episode {game.moves.size + 1}"
}

view Opponent(title: Str, about: Str, is_chosen: Bool, on.choose) {
  <label class="opponent">
    <input
      type="radio"
      name="opponent"
      aria-label={title}
      checked={is_chosen}
      on.change={on.choose()}
    />
    <span><b>{title}</b><small>{about}</small></span>
  </label>
}
