// The shared drawer, from which both players take their newcomers.
import ./figures { Portrait }
import ./pieces { Id, Kind }
import ./session

pub view Drawer() {
  <section class="drawer" id="drawer" aria-label="The drawer" tabindex="-1">
    for kind in Kind.all {
      spares = session.shelves.spares(kind)
      <div class="compartment">
        for id in spares { <Spare id={id}/> }
        if spares.is_empty() { <p>"The {kind.name}s have all left."</p> }
      </div>
    }
  </section>
}

view Spare(id: Id) {
  piece = session.shelves.piece(id)
  is_considered = session.considered == id
  is_selected = session.selected == id

  <button
    class="plain spare"
    class.considered={is_considered}
    aria-label={piece.name}
    data-tip={piece.description()}
    aria-pressed={is_selected}
    on.click={session.select(id)}
  >
    <Portrait
      piece={piece}
      mood={if is_considered { :shocked } else if is_selected { :happy } else { :hopeful }}
    />
    {piece.name}
  </button>
}
