import widgets/dialog
import widgets/toasts
import widgets/tooltips
import ./archive { SavedGame }
import ./drawer { Drawer }
import ./dream_banner { DreamBanner }
import ./finale { Finale }
import ./guide { Welcome }
import ./hindsight_panel { Hindsight }
import ./hindsight_state
import ./keys
import ./profile { Profile }
import ./prompt { Prompt }
import ./recap { Recap }
import ./saving
import ./scoreboard { Scoreboard }
import ./session
import ./settings { Switches }
import ./sharing { BrowserCopier, Copier, GameLinkButton }
import ./stage { Stage }
import ./theater
import ./toolbar { Toolbar }

with Copier = BrowserCopier {}

// Only these can change a saved game, so reading Hindsight or watching a dream never does.
claim never uses saving.save except [
  session.play,
  session.start,
  session.resume,
  session.take_up,
  session.undo,
  session.go_back_to,
]

// Play from here replaces a finished game only after a yes.
claim before session.go_back_to(_) { dialog.confirm returned true }

// A link's game takes the place of another only if it has all of that one's moves, or after a yes.
claim before session.take_up(linked) {
  SavedGame.goes_on_from(linked, _) returned true or dialog.confirm returned true
}

view Page() {
  <div class="kitchen light" on.keydown={keys.press(event)}>
    <main>
      <header>
        <hgroup>
          <h1>"The Lids Are " <em>"Leaving"</em></h1>
          <p>"A dish soap opera in ten episodes"</p>
        </hgroup>
        <Toolbar/>
      </header>
      <Scoreboard/>
      <div class="dresser" id="dresser" class.dreaming={theater.dream is not none}>
        if theater.dream is some(dream) { <DreamBanner dream={dream}/> }
        <Stage key={session.stage_key}/>
        <Prompt/>
        <Drawer/>
      </div>
      <aside tabindex="-1">
        <Switches/>
        if not session.game.turns.is_empty() { <GameLinkButton/> }
        if session.phase == :over and session.selected is none {
          <Finale/>
          if hindsight_state.is_open { <Hindsight/> }
        }
        if session.selected is some(id) {
          <Profile id={id}/>
        } else if session.aired.is_empty() {
          <Welcome/>
        } else {
          <Recap turns={session.aired}/>
        }
      </aside>
    </main>

    <dialog.ConfirmDialog/>
    <toasts.ToastList/>
    <tooltips.Tooltips/>
  </div>
}
