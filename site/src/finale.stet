// The closing credits.
import ./address
import ./awards { awards }
import ./faces { heart_path }
import ./figures { Portrait }
import ./hindsight_panel { HindsightButton }
import ./session
import ./sharing { copy_link }
import ./staging { Layout, everyday_mood }

pub view Finale() {
  shelves = session.shelves

  <section class="panel finale">
    <h2>{headline()}</h2>
    <ul>
      for award in awards(session.game) {
        <li>
          <Portrait
            piece={shelves.piece(award.winner)}
            mood={everyday_mood(shelves, award.winner)}
          />
          <div><b>{award.title}</b><p>{award.citation}</p></div>
        </li>
      }
    </ul>
    <HindsightButton/>
    <button on.click={await copy_link(address.of_cupboard(session.deal_number), "the same pieces")}>
      "Copy a link to this cupboard"
    </button>
  </section>
}

fn headline() -> Text {
  winner = session.game.leader() else return "Joint custody!"
  if session.is_you(winner) {
    "You keep the kitchen!"
  } else {
    "{session.name_of(winner)} keeps the kitchen."
  }
}

pub view Confetti(layout: Layout) {
  count = 36

  for n in 0..count {
    <g transform="translate({layout.width * (F64(n) + 0.5) / F64(count)} -20)">
      <path class="confetti" d={heart_path} style.animation-delay="{n * n * 137 % 2400}ms"/>
    </g>
  }
}
