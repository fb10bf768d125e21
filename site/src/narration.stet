// The plain account of what's happening, for those who want to follow the rules at work.
import ./dialogue { reason }
import ./game { Turn }
import ./pieces { Id }
import ./shelves { Shelves }
import ./story { Beat }

pub fn caption_of(beat: Beat) -> Text {
  shelves = beat.shelves
  names = shelves.cast.pieces.map(piece => piece.name)
  match beat.scene {
    :arrives(id) => "Enter {names[id]}, a {shelves.piece(id).description()}."
    :refuses(tub, lid, partner) => "{names[lid]} asks {names[tub]}, who stays with {names[partner]}: {why_preferred(shelves, tub, partner, lid)}."
    :proposes(lid, tub) => "{names[lid]} proposes to {names[tub]}."
    :trades_up(tub, jilted, lid) => "{names[tub]} dumps {names[jilted]} for {names[lid]}: {why_preferred(shelves, tub, lid, jilted)}."
    :turns_heads(tub, lid, [_]) => "{names[lid]} has noticed that {names[tub]} is free."
    :turns_heads(tub, lid, admirers) =>
      "{admirers.size} lids want {names[tub]}, who likes {names[lid]} best."
    :walks_out(lid, jilted, tub) => "{names[lid]} leaves {names[jilted]} for {names[tub]}: {why_preferred(shelves, lid, tub, jilted)}."
    :pairs(lid, tub, _) => "{names[lid]} and {names[tub]} are a couple."
    :stays_single(id) => "Nobody will have {names[id]}, and the cupboard settles."
  }
}

fn why_preferred(shelves: Shelves, judge: Id, winner: Id, loser: Id) -> Text {
  hearts = shelves.cast.hearts(judge, winner).with_noun("heart", "hearts")
  match reason(shelves, judge, winner, loser) {
    :same_size | :same_shape | :same_color => "{hearts} to {shelves.cast.hearts(judge, loser)}"
    :nearer_size => "{hearts} each, but nearer in size"
    :alphabet => "{hearts} each, but first in the alphabet"
  }
}

// One sentence for each step of the chain, and one for whoever is left over.
pub fn synopsis(turn: Turn) -> List<Text> {
  names = turn.after.cast.pieces.map(piece => piece.name)
  var sentences = turn.chain.map(step => match step.jilted {
    some(jilted) => "{names[step.seeker]} takes {names[step.found]} from {names[jilted]}."
    none => "{names[step.seeker]} pairs up with {names[step.found]}."
  })

  if turn.loner() is some(loner) { sentences.push("{names[loner]} is left single.") }
  sentences
}

// What a spoiler says will come of a turn.
pub fn forecast(turn: Turn) -> Text {
  count = turn.breakups()
  breakups = if count == 0 { "No breakups" } else { count.with_noun("breakup", "breakups") }
  loner = turn.loner() else return "{breakups}, and a happy ending."
  "{breakups}, and {turn.after.name(loner)} is left single."
}

pub fn signed(change: Int) -> Text {
  if change < 0 { "−{-change}" } else { "+{change}" }
}
