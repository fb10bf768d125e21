import icons { Icon }
import ./guide { Rules }
import ./new_game { NewGame }
import ./session

type OpenDialog = rules | new_game

var open_dialog: OpenDialog? = none

pub fn offer_new_game() { @open_dialog = :new_game }

pub view Toolbar() {
  <div class="row">
    <Tool label="Undo" disabled={session.game.turns.is_empty()} on.click={session.undo()}>
      <Icon name={icons.undo_2}/>
    </Tool>
    <Tool label="Rules" on.click={@open_dialog = :rules}><Icon name={icons.book_heart}/></Tool>
    <Tool label="New game" on.click={offer_new_game()}><Icon name={icons.dices}/></Tool>
  </div>
  if @open_dialog == :rules { <Rules on.close={@open_dialog = none}/> }
  if @open_dialog == :new_game { <NewGame on.close={@open_dialog = none}/> }
}

view Tool(label: Str, children: view(), ...button) {
  <button aria-label={label} ...>children()<span class="wide-only">{label}</span></button>
}
