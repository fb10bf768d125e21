import ./deal { deal }
import ./stage { Stage }

var cupboard = deal(1)

view Page() {
  <main class="kitchen light">
    <header><h1>"The Lids Are Leaving"</h1></header>
    <div class="dresser"><Stage shelves={@cupboard.shelves} moves={[]}/></div>
  </main>
}
