// Reads and writes the page's address, such as "?deal=7" or "?deal=7&with=marge&moves=Clyde".
import router
import storage
import ./archive { SavedGame }
import ./deal { DealNumber }
import ./link { GameLink, link_to }

// This stands in for the address, in a tab whose address names no cupboard.
live remembered = storage.slot<DealNumber?>("cupboard", none, area: :session)

pub fn of_cupboard(number: DealNumber) -> Href { "?deal={number}" }

pub fn of_game(game: SavedGame) -> Text {
  link = link_to(game)
  "?deal={link.cupboard}&with={link.opponent}&moves={link.moves}"
}

// The cupboard that the address names, or else the one that this tab was in before it reloaded.
pub fn cupboard() -> DealNumber? { linked_cupboard() else @remembered.value }

fn linked_cupboard() -> DealNumber? { DealNumber.of(try router.query("deal")?.to_int()) }

// Whether the address tries to give a game, even if that can't be read.
pub fn has_game_link() -> Bool {
  router.query("with") is not none or router.query("moves") is not none
}

pub fn linked_game() -> SavedGame? {
  link = GameLink {
    cupboard: try router.query("deal"),
    opponent: try router.query("with"),
    moves: try router.query("moves"),
  }

  link.game()
}

// Makes this the cupboard that a reload opens.
pub fn stay_in(number: DealNumber) {
  if has_game_link() { return }  // That stays in the address until it's been dealt with.
  if linked_cupboard() is none { @remembered.set(number) } else { set_to(number) }
}

// Leaves only this cupboard in the address.
pub fn set_to(number: DealNumber) { router.replace(of_cupboard(number)) }
