// A game is saved as its moves, and is played again by the rules when it's loaded. So even a save
// that has been tampered with can't make an unsettled cupboard.
import json { Json }
import router
import storage
import ./deal { DealNumber, deal_count }
import ./pieces { Id }
import ./rival { Rival }

// With no rival, two people are playing.
pub data SavedGame { deal_number: DealNumber, rival: Rival?, moves: List<Id> }
SavedGame is Json

live slot = storage.slot("game", SavedGame { deal_number: 1, rival: :kevin, moves: [] })

pub fn save(game: SavedGame) { @slot.set(game) }

// The saved game goes on, unless the address asks for another cupboard, as "?deal=7" does.
pub fn load() -> SavedGame {
  linked = linked_deal()
  if @slot.found is some(saved) and (linked is none or linked == saved.deal_number) { return saved }
  SavedGame { deal_number: linked else random_deal(), rival: @slot.value.rival, moves: [] }
}

fn linked_deal() -> DealNumber? { DealNumber.of(try router.query("deal")?.to_int()) }

pub fn random_deal() -> DealNumber { 1 + Random.below(deal_count) }
