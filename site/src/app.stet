import widgets/dialog
import widgets/toasts
import widgets/tooltips
import ./drawer { Drawer }
import ./dream_banner { DreamBanner }
import ./finale { Finale }
import ./guide { Welcome }
import ./keys
import ./looking_back
import ./profile { Profile }
import ./prompt { Prompt }
import ./recap { Recap }
import ./scoreboard { Scoreboard }
import ./second_thoughts { Hindsight }
import ./session
import ./settings { Switches }
import ./stage { Stage }
import ./theater
import ./toolbar { Toolbar }

view Page() {
  <div class="kitchen light" on.keydown={keys.press(event)}>
    <main>
      <header>
        <hgroup>
          <h1>"The Lids Are " <em>"Leaving"</em></h1>
          <p>"A dish soap opera in ten episodes"</p>
        </hgroup>
        <Toolbar/>
      </header>
      <Scoreboard/>
      <div class="dresser" id="dresser" class.dreaming={theater.dream is not none}>
        if theater.dream is some(dream) { <DreamBanner dream={dream}/> }
        <Stage/>
        <Prompt/>
        <Drawer/>
      </div>
      <aside tabindex="-1">
        <Switches/>
        if session.phase == :over and session.selected is none {
          <Finale/>
          if looking_back.is_open { <Hindsight/> }
        }
        if session.selected is some(id) {
          <Profile id={id}/>
        } else if session.aired.is_empty() {
          <Welcome/>
        } else {
          <Recap turns={session.aired}/>
        }
      </aside>
    </main>

    <dialog.ConfirmDialog/>
    <toasts.ToastList/>
    <tooltips.Tooltips/>
  </div>
}
