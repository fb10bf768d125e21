// Every way that a cupboard's couples can go, worked out once. Who pairs with whom doesn't depend
// on who owns them, so a few thousand places stand for the millions of ways to play a game.
import ./cupboard {
  Cupboard, Step, follows_the_rules, have_same_couples, is_settled, owners_change_no_chain,
  owners_unsettle_nobody, played_out, whole_chains_agree, with_newcomer,
}
import ./pieces { Hearts, Id, cast_size, everyone }
import ./shelves { Player, Shelves }

pub type Atlas { places: List<Place>, index: Map<Address, Int> }
  claim every place in @places { has_every_road(place, @places) }
  claim every address, at in @index {
    0 <= at < @places.size and address == address_of(@places[at].cupboard.shelves)
  }

// It's no matter who owns the pieces in this cupboard.
type Place { cupboard: Cupboard, drawer: List<Id>, hearts: List<Hearts>, roads: [Road?; cast_size] }
  claim @drawer == @cupboard.shelves.drawer()
  claim @hearts.size == cast_size
    and every id: Id { @hearts[id] == @cupboard.shelves.hearts_of(id) }

// What comes of adding one piece.
type Road { chain: List<Step>, to: Int }

spec fn has_every_road(place: Place, places: [Place]) -> Bool {
  every id: Id {
    place.cupboard.shelves.holds(id) or is_true_road(place.roads[id], place.cupboard, id, places)
  }
}

spec fn is_true_road(road: Road?, from: Cupboard, newcomer: Id, places: [Place]) -> Bool {
  road is some(it)
    and 0 <= it.to < places.size
    and leads_to(from, newcomer, it.chain, places[it.to].cupboard)
}

spec fn leads_to(from: Cupboard, newcomer: Id, chain: [Step], to: Cupboard) -> Bool {
  opaque
  start = with_newcomer(from.shelves, newcomer, :first)
  follows_the_rules(start, newcomer, chain)
    and have_same_couples(played_out(start, chain), to.shelves)
}

type Address { drawer: List<Id>, partners: [Id?; cast_size] }

fn address_of(shelves: Shelves) -> Address {
  Address { drawer: shelves.drawer(), partners: shelves.partners }
}

// A place, with its owners. `firsts` has a bit for each of the first player's pieces.
pub type Position { place: Int, firsts: u32 }

fn Position.owner(self, id: Id) -> Player {
  if (@firsts >> id) & 1 == 1 { :first } else { :second }
}

fn Position.with_owner(self, id: Id, player: Player) -> Position {
  claim result.place == @place
  claim every other: Id {
    result.owner(other) == if other == id { player } else { @owner(other) }
  }

  bit = u32(1) << id
  Position { ..self, firsts: if player == :first { @firsts | bit } else { @firsts & ~bit } }
}

pub spec fn Atlas.has(self, at: Position) -> Bool { 0 <= at.place < @places.size }

pub spec fn Atlas.offers(self, at: Position, newcomer: Id) -> Bool {
  @has(at) and not @places[at.place].cupboard.shelves.holds(newcomer)
}

// Whether this position stands for these shelves, owners and all.
pub spec fn Atlas.shows(self, at: Position, shelves: Shelves) -> Bool {
  @has(at) and have_same_couples(@places[at.place].cupboard.shelves, shelves) and every id: Id {
    if shelves.owners[id] is some(owner) { at.owner(id) == owner }
  }
}

pub fn Atlas.new(start: Cupboard) -> Atlas {
  var atlas = Atlas { places: [], index: Map() }
  _ = atlas.chart(start)
  atlas
}

// Adds this cupboard's place and all that can follow it, unless it's there. Returns its number.
fn Atlas.chart(edit self, cupboard: Cupboard) -> Int {
  proved require every place in @places {
    identical(place.cupboard.shelves.cast, cupboard.shelves.cast)
  }

  claim every place in @places {
    identical(place.cupboard.shelves.cast, cupboard.shelves.cast)
  }

  claim 0 <= result < @places.size
  claim have_same_couples(cupboard.shelves, @places[result].cupboard.shelves)
  claim @places.size >= old @places.size
    and every at, place in old @places { identical(@places[at], place) }

  address = address_of(cupboard.shelves)
  if @index.get(address) is some(known) { return known }

  var roads: [Road?; cast_size] = [none; cast_size]
  for done, newcomer in address.drawer {
    invariant every id in address.drawer[..done] { is_true_road(roads[id], cupboard, id, @places) }

    var next = copy cupboard
    chain = next.introduce(newcomer, :first)
    roads[newcomer] = Road { chain, to: @chart(next) }
  }

  hearts = everyone.map(id => cupboard.shelves.hearts_of(id))
  @places.push(Place { cupboard, drawer: address.drawer, hearts, roads })
  @index[address] = @places.size - 1
  @places.size - 1
}

// This is none if no moves lead from the atlas's start to these couples.
pub fn Atlas.locate(self, cupboard: Cupboard) -> Position? {
  claim if result is some(at) { @shows(at, cupboard.shelves) }

  place = try @index.get(address_of(cupboard.shelves))
  if @places[place].cupboard.shelves.cast != cupboard.shelves.cast { return none }

  var position = Position { place, firsts: 0 }
  for id in 0..cast_size {
    invariant position.place == place and every done: Id {
      if done < id and cupboard.shelves.owners[done] is some(owner) {
        position.owner(done) == owner
      }
    }

    if cupboard.shelves.owners[id] is some(owner) { position = position.with_owner(id, owner) }
  }

  position
}

pub fn Atlas.drawer(self, at: Position) -> [Id] {
  proved require @has(at)
  claim every id in result { @offers(at, id) }

  @places[at.place].drawer
}

fn Atlas.road(self, from: Position, newcomer: Id) -> read Road {
  proved require @offers(from, newcomer)
  claim never panics

  @places[from.place].roads[newcomer] else panic("that piece isn't in the drawer")
}

pub fn Atlas.after(self, from: Position, newcomer: Id, player: Player) -> Position {
  proved require @offers(from, newcomer)
  claim @has(result)

  Position { ..from.with_owner(newcomer, player), place: @road(from, newcomer).to }
}

pub fn Atlas.chain(self, from: Position, newcomer: Id) -> [Step] {
  proved require @offers(from, newcomer)

  @road(from, newcomer).chain
}

pub fn Atlas.score(self, at: Position, player: Player) -> Int {
  proved require @has(at)
  claim 0 <= result <= 7 * cast_size

  hearts = @places[at.place].hearts
  everyone.sum(id => if at.owner(id) == player { hearts[id] } else { 0 })
}

pub fn Atlas.shelves(self, at: Position) -> Shelves {
  proved require @has(at)
  claim @shows(at, result)

  var shelves = @places[at.place].cupboard.shelves
  for id in 0..cast_size {
    if shelves.holds(id) { shelves.owners[id] = at.owner(id) }
  }

  shelves
}

pub proof fn reads_true(atlas: Atlas, at: Position, shelves: Shelves) {
  require atlas.shows(at, shelves)
  claim identical(atlas.drawer(at), shelves.drawer())
  claim every player: Player { atlas.score(at, player) == shelves.score(player) }
  claim identical(atlas.shelves(at), shelves)

  spec place = atlas.places[at.place]
  filter_same(everyone, id => not place.cupboard.shelves.holds(id), id => not shelves.holds(id))
  scores_agree(atlas, at, shelves, :first)
  scores_agree(atlas, at, shelves, :second)
  prove every id: Id { atlas.shelves(at).owners[id] == shelves.owners[id] }
  prove identical(atlas.shelves(at).owners, shelves.owners)
}

proof fn scores_agree(atlas: Atlas, at: Position, shelves: Shelves, player: Player) {
  require atlas.shows(at, shelves)
  claim atlas.score(at, player) == shelves.score(player)

  spec hearts = atlas.places[at.place].hearts
  spec here = everyone.sum(id => if at.owner(id) == player { hearts[id] } else { 0 })
  prove atlas.score(at, player) == here
  sum_same(
    everyone,
    id => if at.owner(id) == player { hearts[id] } else { 0 },
    id => if shelves.owners[id] == player { shelves.hearts_of(id) } else { 0 },
  )
}

// A real turn has the chain that the atlas gives, and ends where its road does.
pub proof fn roads_run_true(
  atlas: Atlas,
  at: Position,
  before: Shelves,
  newcomer: Id,
  player: Player,
  chain: [Step],
) {
  spec start = with_newcomer(before, newcomer, player)

  require atlas.shows(at, before) and not before.holds(newcomer)
  require follows_the_rules(start, newcomer, chain) and is_settled(played_out(start, chain))

  claim identical(atlas.chain(at, newcomer), chain)
  claim atlas.shows(atlas.after(at, newcomer, player), played_out(start, chain))

  spec road = atlas.road(at, newcomer)
  spec from = atlas.places[at.place].cupboard
  spec to = atlas.places[road.to].cupboard
  prove leads_to(from, newcomer, road.chain, to)
  owners_change_no_chain(with_newcomer(from.shelves, newcomer, :first), start, newcomer, road.chain)
  owners_unsettle_nobody(to.shelves, played_out(start, road.chain))
  whole_chains_agree(start, newcomer, road.chain, chain)
}
