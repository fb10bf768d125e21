// What the pieces say in each scene. A breakup always gives its true reason.
import ./pieces { Id, Piece }
import ./shelves { Shelves }
import ./story { Beat }

pub data Line { speaker: Id, words: Text }

pub fn line_of(beat: Beat) -> Line {
  shelves = beat.shelves
  (speaker, choices) = match beat.scene {
    :arrives(newcomer) => (newcomer, entrances(shelves.piece(newcomer)))
    :refuses(tub, lid, partner) => (tub, refusals(shelves, tub, partner, lid))
    :proposes(lid, tub) => (lid, proposals(shelves.piece(lid), shelves.piece(tub)))
    :trades_up(judge, jilted, better) | :walks_out(judge, jilted, better) =>
      (judge, goodbyes(shelves, judge, better, jilted))
    :turns_heads(tub, favorite, _) => (favorite, swoons(shelves.name(tub)))
    :pairs(_, _, some(jilted)) => (jilted, laments(shelves.piece(jilted)))
    :pairs(lid, tub, none) => (tub, vows(shelves.cast.hearts(tub, lid)))
    :stays_single(loner) => (loner, consolations(shelves.piece(loner)))
  }

  Line { speaker, words: choices[(speaker + variation(shelves)) % choices.size] }
}

// This varies the lines without chance, so that a rerun says the same things.
fn variation(shelves: Shelves) -> Int {
  shelves.drawer().sum() + shelves.score(:first) + shelves.score(:second)
}

pub type Reason = same_size | same_shape | same_color | nearer_size | alphabet

// Why the judge prefers the winner to the loser.
pub fn reason(shelves: Shelves, judge: Id, winner: Id, loser: Id) -> Reason {
  (me, better, worse) = (shelves.piece(judge), shelves.piece(winner), shelves.piece(loser))
  match me.taste.in_order().first_where(it => me.shares(it, better) != me.shares(it, worse)) {
    some(:size) => :same_size
    some(:shape) => :same_shape
    some(:color) => :same_color
    none if me.size_gap(better) < me.size_gap(worse) => :nearer_size
    none => :alphabet
  }
}

fn entrances(piece: Piece) -> List<Text> {
  [
    "Hello, cupboard. Did you miss me?",
    "You all thought I was lost at that picnic.",
    "I'm {piece.size.name}, I'm {piece.color.name}, and I'm available.",
    "Don't mind me. I won't change a thing.",
    "Three years behind the fridge. I've changed.",
    "I'm not here to make friends.",
    "Fresh from the dishwasher, and still warm.",
  ]
}

fn proposals(lid: Piece, tub: Piece) -> List<Text> {
  bond = lid.taste.in_order().first_where(it => lid.shares(it, tub)) else panic("they can't pair")
  if lid.hearts_for(tub) <= 2 {
    return [
      "{tub.name}, you're… also here. Shall we?",
      "Well, {tub.name}, we're both {lid.word_for(bond)}. It's a start.",
      "You were always on my list, {tub.name}. Somewhere.",
    ]
  }

  [
    "{tub.name}! I've never met anyone so {lid.word_for(bond)}.",
    "Let me keep your leftovers fresh, {tub.name}.",
    "Run away with me, {tub.name}. To the freezer.",
    "{tub.name}, I think we could really click.",
    "Be mine, {tub.name}, you {lid.word_for(bond)} marvel.",
  ]
}

fn refusals(shelves: Shelves, tub: Id, partner: Id, suitor: Id) -> List<Text> {
  (mine, you) = (shelves.name(partner), shelves.piece(suitor))
  match reason(shelves, tub, partner, suitor) {
    :same_size | :nearer_size => [
      "You're far too {you.size.name}, {you.name}.",
      "Sorry, {you.name}. {mine} fits better.",
    ]
    :same_shape => [
      "Me, with someone {you.shape.name}? People would talk.",
      "Not with that rim, {you.name}.",
    ]
    :same_color => [
      "In {you.color.name}, {you.name}? We'd clash.",
      "Please, {you.name}. {mine} is right on top of me.",
    ]
    :alphabet => ["Sorry, {you.name}. I love alphabetically."]
  }
}

fn goodbyes(shelves: Shelves, judge: Id, better: Id, jilted: Id) -> List<Text> {
  (flame, you) = (shelves.piece(better), shelves.piece(jilted))
  match reason(shelves, judge, better, jilted) {
    :same_size => [
      "I lied, {you.name}. Size matters.",
      "{you.name}, we've been leaking for years.",
      "It's not you, {you.name}. It's how {you.size.name} you are.",
    ]
    :same_shape => [
      "{you.name}, I faked every click.",
      "I need someone {flame.shape.name}, {you.name}.",
      "I can't contain it any more. It's {flame.name}!",
    ]
    :same_color => [
      "I never liked {you.color.name}, {you.name}. Never!",
      "I've seen your true color, {you.name}. It's {you.color.name}.",
      "It's over, {you.name}. {flame.name} and I look like a set.",
    ]
    :nearer_size => [
      "{flame.name} very nearly fits me, {you.name}.",
      "I need closure, {you.name}. Actual closure.",
    ]
    :alphabet => ["It's not personal, {you.name}. It's alphabetical."]
  }
}

fn swoons(tub: Str) -> List<Text> {
  [
    "Is that {tub}? With no lid on?",
    "Don't look now, but {tub} is single.",
    "Oh no. {tub} is dishwasher safe.",
    "{tub}… so open. So empty.",
    "Be still, my rattling rim. It's {tub}.",
  ]
}

fn laments(piece: Piece) -> List<Text> {
  match piece.kind {
    :lid => [
      "After all that soup?!",
      "I went through the microwave for you!",
      "I covered for you!",
      "I gave you the best seal of my life!",
      "In our own cupboard?!",
    ]
    :tub => [
      "I still have our bolognese stain!",
      "I feel so empty.",
      "But who gets the leftovers?!",
      "I carried your chili for nine days!",
      "Come back! There's a draft!",
    ]
  }
}

fn vows(hearts: Int) -> List<Text> {
  if hearts <= 2 {
    return ["Fine. It beats foil.", "You'll do, with a rubber band.", "Yes. For now."]
  }

  [
    "Yes! A thousand lunches, yes!",
    "Till mold do us part.",
    "You had me at “airtight.”",
    "At last. Closure.",
  ]
}

fn consolations(piece: Piece) -> List<Text> {
  match piece.kind {
    :lid => [
      "Fine. I'll be a coaster.",
      "I always wanted to try being a frisbee.",
      "I'm focusing on my career.",
      "I'll be up here. Rattling.",
      "One day I'll fall on someone.",
    ]
    :tub => [
      "I suppose I could hold screws.",
      "There's always cling film.",
      "I prefer an open relationship.",
      "I'm not empty. I'm spacious.",
      "I'll grow a little cress.",
    ]
  }
}
