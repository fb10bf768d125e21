import widgets/tooltips
import ./drawer { Drawer }
import ./prompt { Prompt }
import ./scoreboard { Scoreboard }
import ./session
import ./stage { Stage }
import ./theater

view Page() {
  <div class="kitchen light">
    <main>
      <header>
        <hgroup>
          <h1>"The Lids Are " <em>"Leaving"</em></h1>
          <p>"A dish soap opera in ten episodes"</p>
        </hgroup>
      </header>
      <Scoreboard/>
      <div class="dresser">
        <Stage shelves={session.shelves} moves={session.game.moves()} beat={theater.beat}/>
        <Prompt/>
        <Drawer/>
      </div>
    </main>
    <tooltips.Tooltips/>
  </div>
}
