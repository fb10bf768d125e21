// A game is saved as its moves, and is played again by the rules when it's loaded. So even a save
// that has been tampered with can't make an unsettled cupboard.
import router
import storage
import ./archive { Archive, SavedGame }
import ./deal { DealNumber, deal_count }
import ./link { GameLink }

// The page's first version kept a single game here. It's only read, to start the archive off.
live single = storage.slot("game", SavedGame { deal_number: 1, rival: :kevin, moves: [] })
live slot = storage.slot("games", Archive(@single.found))
live tabs_deal = storage.slot<DealNumber?>("cupboard", none, area: :session)

pub live archive = @slot.value

// If another tab has changed the game since it was `seen`, this returns that tab's game instead.
pub fn save(game: SavedGame, seen: SavedGame?) -> SavedGame {
  @slot.change(it => it.keep(game, seen))
}

// An address such as "?deal=7" names the cupboard. Otherwise a tab stays in the one that it had,
// and a new tab goes on with the latest game.
pub fn load() -> SavedGame {
  latest = @archive.latest()
  number = linked_deal() else @tabs_deal.value else latest?.deal_number else random_deal()
  rival = if latest is some(game) { game.rival } else { :kevin }
  @archive.find(number) else SavedGame { deal_number: number, rival, moves: [] }
}

// Makes this the cupboard that a reload opens.
pub fn stay_in(number: DealNumber) {
  if has_game_link() { return }  // That stays in the address until it's been dealt with.
  if linked_deal() is none { @tabs_deal.set(number) } else { set_address(number) }
}

pub fn set_address(number: DealNumber) { router.replace("?deal={number}") }

// Whether the address tries to give a game, even if that can't be read.
pub fn has_game_link() -> Bool {
  router.query("with") is not none or router.query("moves") is not none
}

pub fn linked_game() -> SavedGame? {
  link = GameLink {
    cupboard: try router.query("deal"),
    opponent: try router.query("with"),
    moves: try router.query("moves"),
  }

  link.game()
}

fn linked_deal() -> DealNumber? { DealNumber.of(try router.query("deal")?.to_int()) }

pub fn random_deal() -> DealNumber { 1 + Random.below(deal_count) }
