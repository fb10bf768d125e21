import widgets/tooltips
import ./drawer { Drawer }
import ./profile { Profile }
import ./prompt { Prompt }
import ./scoreboard { Scoreboard }
import ./session
import ./settings { Switches }
import ./stage { Stage }

view Page() {
  <div class="kitchen light">
    <main>
      <header>
        <hgroup>
          <h1>"The Lids Are " <em>"Leaving"</em></h1>
          <p>"A dish soap opera in ten episodes"</p>
        </hgroup>
      </header>
      <Scoreboard/>
      <div class="dresser">
        <Stage/>
        <Prompt/>
        <Drawer/>
      </div>
      <aside tabindex="-1">
        if session.selected is some(id) { <Profile id={id}/> }
        <Switches/>
      </aside>
    </main>
    <tooltips.Tooltips/>
  </div>
}
