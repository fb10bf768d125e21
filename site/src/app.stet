import icons { Icon }
import widgets/tooltips
import ./drawer { Drawer }
import ./guide { Rules, Welcome }
import ./profile { Profile }
import ./prompt { Prompt }
import ./recap { Recap }
import ./scoreboard { Scoreboard }
import ./session
import ./settings { Switches }
import ./stage { Stage }

view Page() {
  var shows_rules = false

  <div class="kitchen light">
    <main>
      <header>
        <hgroup>
          <h1>"The Lids Are " <em>"Leaving"</em></h1>
          <p>"A dish soap opera in ten episodes"</p>
        </hgroup>
        <div class="row">
          <button aria-label="Rules" on.click={@shows_rules = true}>
            <Icon name={icons.book_heart}/><span class="wide-only">"Rules"</span>
          </button>
        </div>
      </header>
      <Scoreboard/>
      <div class="dresser" id="dresser">
        <Stage/>
        <Prompt/>
        <Drawer/>
      </div>
      <aside tabindex="-1">
        if session.selected is some(id) {
          <Profile id={id}/>
        } else if session.aired.is_empty() {
          <Welcome/>
        } else {
          <Recap turns={session.aired}/>
        }
        <Switches/>
      </aside>
    </main>
    if @shows_rules { <Rules on.close={@shows_rules = false}/> }
    <tooltips.Tooltips/>
  </div>
}
