// The cupboard between turns, and the chain of proposals that a newcomer sets off.
import ./pieces { Cast, Id, Kind, cast_size, max_appeal }
import ./shelves { Player, Shelves }

// Only this file can make or change a Cupboard, so any other that has one knows that it's settled.
pub type Cupboard { pub readonly shelves: Shelves }
  claim are_proper_couples(@shelves)
  claim is_settled(@shelves)

// Partners are each other's, are both in the cupboard, and are a lid and a tub that can pair.
pub spec fn are_proper_couples(shelves: Shelves) -> Bool {
  every id: Id {
    if shelves.partners[id] is some(partner) {
      shelves.partners[partner] == id and shelves.holds(id) and shelves.cast.can_pair(id, partner)
    }
  }
}

pub spec fn is_settled(shelves: Shelves) -> Bool {
  every a: Id {
    every b: Id { not would_elope(shelves, a, b) }
  }
}

spec fn would_elope(shelves: Shelves, a: Id, b: Id) -> Bool {
  shelves.is_willing(a, b) and shelves.is_willing(b, a)
}

// One step of a chain. The seeker, who was single, paired with `found`, who left `jilted` for it.
pub data Step { seeker: Id, found: Id, jilted: Id? }

pub spec fn with_newcomer(shelves: Shelves, newcomer: Id, player: Player) -> Shelves {
  var owners = shelves.owners
  owners[newcomer] = player
  Shelves { ..shelves, owners }
}

// How things stand once these steps have been followed.
pub spec fn played_out(start: Shelves, steps: [Step]) -> Shelves {
  claim identical(result.cast, start.cast) and identical(result.owners, start.owners)

  if steps.is_empty() { return start }
  with_step(played_out(start, steps[..steps.size - 1]), steps[steps.size - 1])
}

pub spec fn with_step(shelves: Shelves, step: Step) -> Shelves {
  var partners = shelves.partners
  if step.jilted is some(jilted) { partners[jilted] = none }
  partners[step.seeker] = step.found
  partners[step.found] = step.seeker
  Shelves { ..shelves, partners }
}

// Who goes looking after these steps, if anyone does.
pub spec fn next_seeker(newcomer: Id, steps: [Step]) -> Id? {
  if steps.is_empty() { newcomer } else { steps[steps.size - 1].jilted }
}

// At each step, the piece whose turn it is gets the best of those who would have it just then.
pub spec fn follows_the_rules(start: Shelves, newcomer: Id, chain: [Step]) -> Bool {
  every at in 0..chain.size {
    chain[at].seeker == (if at == 0 { some(newcomer) } else { chain[at - 1].jilted })
      and is_fair_step(played_out(start, chain[..at]), chain[at])
  }
}

pub spec fn is_fair_step(shelves: Shelves, step: Step) -> Bool {
  claim if result { would_elope(shelves, step.seeker, step.found) }

  are_proper_couples(shelves)
    and shelves.holds(step.seeker)
    and shelves.partners[step.seeker] is none
    and is_best_willing(shelves, step.seeker, step.found, cast_size)
    and step.jilted == shelves.partners[step.found]
}

pub fn Cupboard.new(take cast: Cast) -> Cupboard {
  Cupboard { shelves: Shelves { cast: Frozen.of(cast) } }
}

// Adds a piece from the drawer, and follows the chain to its end. Only one piece is ever restless:
// first the newcomer, and then whoever was jilted last.
pub fn Cupboard.introduce(edit self, newcomer: Id, player: Player) -> List<Step> {
  require not @shelves.holds(newcomer)
  claim terminates
  claim never panics
  claim identical(@shelves.cast, old @shelves.cast)
  claim every id: Id {
    @shelves.owners[id] == if id == newcomer { some(player) } else { (old @shelves).owners[id] }
  }

  // The chain that it returns is a true and whole account of what happened.
  spec start = with_newcomer(old @shelves, newcomer, player)
  claim follows_the_rules(start, newcomer, result)
  claim identical(@shelves, played_out(start, result))

  @shelves.owners[newcomer] = player
  var chain = List<Step>(), seeker = newcomer
  loop {
    // Any two who would elope include the seeker, so all is settled once it runs out of options.
    invariant are_proper_couples(@shelves) and is_the_only_restless(@shelves, seeker)
    invariant @shelves.kind(seeker) == @shelves.kind(newcomer)

    // The steps so far were fair, and lead to where things stand now.
    invariant follows_the_rules(start, newcomer, chain)
    invariant identical(@shelves, played_out(start, chain))
    invariant seeker == next_seeker(newcomer, chain)

    // Each step uses up some room, so the chain can't outgrow its list.
    invariant chain.size + room_to_trade_up(@shelves, @shelves.kind(newcomer), cast_size)
      <= cast_size * max_appeal
    decreases room_to_trade_up(@shelves, @shelves.kind(newcomer), cast_size)

    found = best_willing(@shelves, seeker) else return chain
    jilted = trade_up(edit @shelves, seeker, found)
    chain.push(Step { seeker, found, jilted })
    seeker = jilted else return chain
  }
}

// For a lid, this is the first tub on its list to say yes. For a tub, it's the best of the lids
// that come and propose.
fn best_willing(shelves: Shelves, seeker: Id) -> Id? {
  claim is_best_willing(shelves, seeker, result, cast_size)

  var best: Id? = none
  for other in 0..cast_size {
    if not shelves.is_willing(other, seeker) { continue }
    if best is some(favorite) and shelves.cast.prefers(seeker, favorite, other) { continue }
    best = other
  }

  best
}

// Returns whoever `found` leaves for the seeker.
fn trade_up(edit shelves: Shelves, seeker: Id, found: Id) -> Id? {
  proved require are_proper_couples(shelves) and is_the_only_restless(shelves, seeker)
  proved require is_best_willing(shelves, seeker, found, cast_size)
  claim identical(shelves.cast, old shelves.cast) and shelves.owners == old shelves.owners
  claim result == (old shelves).partners[found]
  claim identical(shelves, with_step(old shelves, Step { seeker, found, jilted: result }))
  claim are_proper_couples(shelves)
  claim if result is some(jilted) {
    is_the_only_restless(shelves, jilted) and shelves.kind(jilted) == shelves.kind(seeker)
  } else {
    is_settled(shelves)
  }

  claim room_to_trade_up(shelves, shelves.kind(seeker), cast_size)
    < room_to_trade_up(old shelves, shelves.kind(seeker), cast_size)

  spec before = shelves
  jilted = shelves.partners[found]
  shelves.separate(found)
  shelves.join(seeker, found)
  proof one_is_happier(before, shelves, shelves.kind(seeker), found, cast_size)
  jilted
}

spec fn is_best_willing(shelves: Shelves, seeker: Id, best: Id?, among: Int) -> Bool {
  (if best is some(found) { shelves.is_willing(found, seeker) }) and every other: Id {
    if other < among and shelves.is_willing(other, seeker) {
      best is some(found) and not shelves.cast.prefers(seeker, other, found)
    }
  }
}

spec fn is_the_only_restless(shelves: Shelves, seeker: Id) -> Bool {
  shelves.holds(seeker) and shelves.partners[seeker] is none and every a: Id {
    every b: Id {
      if would_elope(shelves, a, b) { a == seeker or b == seeker }
    }
  }
}

// A chain ends because each step makes one piece of the other kind happier, and none sadder.
spec fn room_to_trade_up(shelves: Shelves, seeking: Kind, among: Int) -> Int {
  claim 0 <= result <= max(among, 0) * max_appeal

  if among <= 0 or among > cast_size { return 0 }
  room_to_trade_up(shelves, seeking, among - 1) + longing(shelves, seeking, among - 1)
}

spec fn longing(shelves: Shelves, seeking: Kind, id: Id) -> Int {
  if shelves.kind(id) == seeking { return 0 }
  partner = shelves.partners[id] else return max_appeal
  max_appeal - shelves.cast.appeal(id, partner)
}

proof fn one_is_happier(before: Shelves, after: Shelves, seeking: Kind, lucky: Id, among: Int) {
  require among <= cast_size and longing(after, seeking, lucky) < longing(before, seeking, lucky)
  require every id: Id { longing(after, seeking, id) <= longing(before, seeking, id) }

  spec gain = room_to_trade_up(before, seeking, among) - room_to_trade_up(after, seeking, among)
  claim if lucky < among { gain > 0 } else { gain >= 0 }

  if among > 0 { one_is_happier(before, after, seeking, lucky, among - 1) }
}

// Since rankings have no ties, the rules leave no choice at any step.
pub proof fn fair_chains_agree(
  start: Shelves,
  newcomer: Id,
  one: [Step],
  other: [Step],
  count: Int,
) {
  require follows_the_rules(start, newcomer, one) and follows_the_rules(start, newcomer, other)
  require 0 <= count <= one.size and count <= other.size
  claim identical(one[..count], other[..count])

  if count > 0 { fair_chains_agree(start, newcomer, one, other, count - 1) }
}

// A chain that follows the rules and leaves the cupboard settled is the only one that does.
pub proof fn whole_chains_agree(start: Shelves, newcomer: Id, one: [Step], other: [Step]) {
  require follows_the_rules(start, newcomer, one) and is_settled(played_out(start, one))
  require follows_the_rules(start, newcomer, other) and is_settled(played_out(start, other))
  claim identical(one, other)

  spec shorter = min(one.size, other.size)
  fair_chains_agree(start, newcomer, one, other, shorter)

  // The shorter chain leaves the cupboard settled, so the other has no step to add.
  prove is_settled(played_out(start, one[..shorter]))
}

// The same pieces are in, with the same partners, whoever owns them.
pub spec fn have_same_couples(one: Shelves, other: Shelves) -> Bool {
  identical(one.cast, other.cast)
    and identical(one.partners, other.partners)
    and every id: Id { one.holds(id) == other.holds(id) }
}

pub proof fn owners_change_no_chain(one: Shelves, other: Shelves, newcomer: Id, chain: [Step]) {
  require have_same_couples(one, other) and follows_the_rules(one, newcomer, chain)
  claim follows_the_rules(other, newcomer, chain)
  claim have_same_couples(played_out(one, chain), played_out(other, chain))

  prove every at in 0..chain.size { is_fair_step(played_out(other, chain[..at]), chain[at]) } by {
    owners_change_no_couples(one, other, chain[..at])
  }
}

proof fn owners_change_no_couples(one: Shelves, other: Shelves, chain: [Step]) {
  require have_same_couples(one, other)
  claim have_same_couples(played_out(one, chain), played_out(other, chain))

  if not chain.is_empty() {
    owners_change_no_couples(one, other, chain[..chain.size - 1])
  }
}

pub proof fn owners_unsettle_nobody(one: Shelves, other: Shelves) {
  require have_same_couples(one, other) and is_settled(one)
  claim is_settled(other)
}

// The same rules from a player's side, without the helpers that the chain itself uses.
pub proof fn nobody_is_shared_or_shortchanged(cupboard: Cupboard, a: Id, b: Id) {
  spec shelves = cupboard.shelves
  claim if a != b and shelves.partners[a] is not none { shelves.partners[a] != shelves.partners[b] }
  claim if shelves.partners[a] == b {
    shelves.partners[b] == a and shelves.kind(a) != shelves.kind(b)
  }

  claim if shelves.owners[a] is not none
      and shelves.owners[b] is not none
      and shelves.kind(a) != shelves.kind(b) {
    not (would_rather_have(shelves, a, b) and would_rather_have(shelves, b, a))
  }
}

spec fn would_rather_have(shelves: Shelves, judge: Id, other: Id) -> Bool {
  me = shelves.piece(judge)
  partner = shelves.partners[judge] else return me.hearts_for(shelves.piece(other)) > 0
  (offered, current) = (shelves.piece(other), shelves.piece(partner))
  (me.hearts_for(offered), -me.size_gap(offered), -other)
    > (me.hearts_for(current), -me.size_gap(current), -partner)
}
