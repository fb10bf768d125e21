// How to play: a short version for the first screen, and the whole of it in a dialog.
import widgets/dialog
import widgets/shortcuts
import ./figures { Portrait }
import ./keys { commands }
import ./pieces { Color, Piece, PieceSize, Shape, Taste }

pub view Welcome() {
  <section class="panel">
    <h2>"Nothing here quite fits."</h2>
    <p>"Every lid and tub is making do, and keeps a list of who would be better."</p>
    <ol>
      <li>
        <b>"Add a piece from the drawer."</b>
        " It joins your household, and wears a tag like your scorecard."
      </li>
      <li>
        <b>"Watch the fallout."</b>
        " Lids propose, tubs trade up, and whoever is dumped goes looking."
      </li>
      <li>
        <b>"End with more hearts."</b>
        " After five turns each, your paired pieces score hearts, and more for a better fit. "
        "Singles score nothing."
      </li>
    </ol>
    <p class="muted">
      "Choose anyone in the cupboard to read their list. There are no secrets here."
    </p>
  </section>
}

pub view Rules(on.close) {
  <dialog.Dialog aria-label="House rules" on.close={on.close()}>
    <h2 tabindex="-1" autofocus>"House rules"</h2>
    <p>
      <b>"Turns. "</b>
      "Each household starts with four pieces, and adds five more from the drawer, one at a "
      "time. At the end, each of your paired pieces scores the hearts that it has for its "
      "partner, whoever owns that."
    </p>
    <p>
      <b>"Hearts. "</b>
      "Everyone wants a partner of their own size, shape and color, but has their own order of "
      "priorities, worth 4, 2 and 1. Here's how a medium round red lid feels if it puts shape "
      "first, and color second:"
    </p>
    <Example/>
    <p>
      <b>"Lists. "</b>
      "More hearts means higher on the list. A tie goes to the nearer size, and then to the "
      "name that's first in the alphabet. Two pieces with nothing in common never pair."
    </p>
    <p>
      <b>"Chains. "</b>
      "A single lid proposes down its list, and a tub says yes to anyone who beats its current "
      "lid. When a tub is free, it gets the best of the lids that would rather be with it. "
      "Whoever is left behind goes next, until no lid and tub would both like to swap."
    </p>
    <p>
      <b>"Hindsight. "</b>
      "After the last episode, the credits offer a second look at each choice. A piece's margin, "
      "such as “win by 4”, is exactly how the game ends if you add it and then play your best. "
      "A rival answers just as in a real game, and a friend is taken to play perfectly. Your last "
      "chance is the last episode in which you could still have won, or failing that, drawn."
    </p>
    <p>
      <b>"Other endings. "</b>
      "In Hindsight, " <i>"What if?"</i> " plays the better ending as a dream, which changes "
      "nothing, until you " <i>"Wake up"</i> ". " <i>"Play from here"</i> " takes the real game "
      "back to just before that choice, and the old ending is gone."
    </p>
    <p>
      <b>"Sharing. "</b>
      "Once a piece has been added, " <i>"Copy a link to this game"</i> " lets you show someone "
      "the game as it stands, or carry it over to another device. Whoever opens the link plays on "
      "in a copy of their own. If that would replace their moves in this cupboard, they're asked "
      "first."
    </p>
    <details><summary>"Keyboard"</summary><shortcuts.Sheet commands={commands}/></details>
    <footer><button class="primary" on.click={on.close()}>"Back to the cupboard"</button></footer>
  </dialog.Dialog>
}

const example_lid = Piece {
  name: "",
  kind: :lid,
  size: :medium,
  shape: :round,
  color: :red,
  taste: Taste { first: :shape, second: :color },
}

const example_tubs: List<(PieceSize, Shape, Color)> = [
  (:large, :round, :red), (:medium, :round, :blue), (:small, :square, :red),
  (:medium, :triangular, :yellow),
]

view Example() {
  <div class="example">
    <figure><Portrait piece={example_lid} mood={:smitten}/></figure>
    for at, (size, shape, color) in example_tubs key at {
      tub = Piece { ..example_lid, kind: :tub, size, shape, color }
      shared = example_lid.taste.in_order().filter(feature => example_lid.shares(feature, tub))
      <figure>
        <Portrait piece={tub}/>
        <figcaption>
          <b>"♥{example_lid.hearts_for(tub)} "</b>{shared.map(it => it.name).join(" + ")}
        </figcaption>
      </figure>
    }
  </div>
}
