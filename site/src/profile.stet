// One piece's taste, and its open ranking of partners.
import icons { Icon }
import ./figures { Portrait }
import ./pieces { Id }
import ./session
import ./shelves { Shelves }
import ./staging { everyday_mood }

pub view Profile(id: Id) {
  shelves = session.shelves
  piece = shelves.piece(id)
  ranking = shelves.cast.ranking(id)

  <section class="panel profile" aria-label="Profile">
    <header>
      <div class="picture"><Portrait piece={piece} mood={everyday_mood(shelves, id)}/></div>
      <div><h2>{piece.name}</h2><small>{piece.description()}</small></div>
      <button class="ghost icon" aria-label="Close the profile" on.click={session.select(none)}>
        <Icon name={icons.x}/>
      </button>
    </header>
    <h3>"Looking for someone"</h3>
    <ul class="wishes">
      for feature in piece.taste.in_order() {
        <li>"{piece.word_for(feature)} "<b>"♥{piece.taste.worth(feature)}"</b></li>
      }
    </ul>
    <h3>"{piece.name}'s list, best first"</h3>
    <ol class="ranking">
      for other in ranking {
        <li class.absent={not shelves.holds(other)} class.partner={shelves.partners[id] == other}>
          <Portrait piece={shelves.piece(other)}/>
          <span class="tag {shelves.owners[other]?.name else "unowned"}">
            {shelves.name(other)}
          </span>
          <small>{prospect(shelves, id, other)}</small>
          <b>"♥{shelves.cast.hearts(id, other)}"</b>
        </li>
      }
    </ol>
  </section>
}

// What the other would say if the suitor asked now.
fn prospect(shelves: Shelves, suitor: Id, other: Id) -> Text {
  if not shelves.holds(other) { return "in the drawer" }
  partner = shelves.partners[other] else return "single and willing"
  if partner == suitor { return "together" }
  verb = if shelves.is_willing(other, suitor) { "would leave" } else { "prefers" }
  "{verb} {shelves.name(partner)}"
}
