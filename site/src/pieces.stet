// What a lid or a tub is, and how it ranks its possible partners.

pub type Kind = lid | tub
pub type PieceSize = small | medium | large
pub type Shape = round | square | triangular
pub type Color = red | yellow | blue
pub type Feature = size | shape | color

// The two features that a piece cares about most. The remaining one comes last.
pub data Taste { first: Feature, second: Feature } where first != second

pub data Piece { name: Text, kind: Kind, size: PieceSize, shape: Shape, color: Color, taste: Taste }

pub type Hearts = Int where 0 <= it <= 7

// Each feature outweighs all of those after it put together.
pub fn Taste.worth(self, feature: Feature) -> Hearts {
  if feature == @first { 4 } else if feature == @second { 2 } else { 1 }
}

pub fn Taste.in_order(self) -> List<Feature> { Feature.all.sorted_by(feature => -@worth(feature)) }

pub fn Piece.shares(self, feature: Feature, other: Piece) -> Bool {
  match feature {
    :size => @size == other.size
    :shape => @shape == other.shape
    :color => @color == other.color
  }
}

// How happy this piece would be with the other, who may feel differently.
pub fn Piece.hearts_for(self, other: Piece) -> Hearts {
  claim result == hearts_by_the_rules(self, other)

  @hearts_from(:size, other) + @hearts_from(:shape, other) + @hearts_from(:color, other)
}

fn Piece.hearts_from(self, feature: Feature, other: Piece) -> Hearts {
  if @shares(feature, other) { @taste.worth(feature) } else { 0 }
}

// Two alike would have seven hearts. Each difference costs four, two or one, by the judge's taste.
spec fn hearts_by_the_rules(judge: Piece, other: Piece) -> Int {
  7
    - (if judge.size != other.size { weight(judge.taste, :size) } else { 0 })
    - (if judge.shape != other.shape { weight(judge.taste, :shape) } else { 0 })
    - (if judge.color != other.color { weight(judge.taste, :color) } else { 0 })
}

spec fn weight(taste: Taste, feature: Feature) -> Int {
  if taste.first == feature { 4 } else if taste.second == feature { 2 } else { 1 }
}

pub fn Piece.size_gap(self, other: Piece) -> Int {
  claim result
    == if @size == other.size {
      0
    } else if @size == :medium or other.size == :medium {
      1
    } else {
      2
    }

  (Int(@size) - Int(other.size)).abs()
}

pub fn Piece.word_for(self, feature: Feature) -> Text {
  match feature {
    :size => @size.name
    :shape => @shape.name
    :color => @color.name
  }
}

pub fn Piece.description(self) -> Text { "{@size.name} {@shape.name} {@color.name} {@kind.name}" }

pub const cast_size = 20

// A piece's position in the cast.
pub type Id = Int where 0 <= it < cast_size

pub const everyone: List<Id> = List.filled_by(cast_size, id => Id(id))

// All the pieces of one game, in alphabetical order.
pub data Cast { pieces: List<Piece> } where pieces.size == cast_size

pub fn Cast.hearts(self, judge: Id, other: Id) -> Hearts {
  claim result == hearts_by_the_rules(@pieces[judge], @pieces[other])

  @pieces[judge].hearts_for(@pieces[other])
}

// A couple is a lid and a tub that have something in common.
pub fn Cast.can_pair(self, a: Id, b: Id) -> Bool {
  spec one = @pieces[a]
  spec other = @pieces[b]
  claim result
    == (one.kind != other.kind
      and (one.size == other.size or one.shape == other.shape or one.color == other.color))

  @pieces[a].kind != @pieces[b].kind and @hearts(a, b) > 0
}

pub const max_appeal = 24 * cast_size

// Hearts decide a ranking. A tie goes to the nearer size, and then to the earlier name.
pub fn Cast.appeal(self, judge: Id, other: Id) -> Int {
  claim 0 < result <= max_appeal

  nearness = 2 - @pieces[judge].size_gap(@pieces[other])
  (@hearts(judge, other) * 3 + nearness) * cast_size + (cast_size - other)
}

pub fn Cast.prefers(self, judge: Id, this: Id, that: Id) -> Bool {
  claim if @hearts(judge, this) > @hearts(judge, that) { result }
  claim if @hearts(judge, this) < @hearts(judge, that) { not result }
  claim if @hearts(judge, this) == @hearts(judge, that) {
    result
      == ((@pieces[judge].size_gap(@pieces[this]), this)
        < (@pieces[judge].size_gap(@pieces[that]), that))
  }

  @appeal(judge, this) > @appeal(judge, that)
}

pub proof fn rankings_have_no_ties(cast: Cast, judge: Id, a: Id, b: Id) {
  claim a == b or cast.prefers(judge, a, b) != cast.prefers(judge, b, a)
}

// Everyone that the judge could pair with, from best to worst.
pub fn Cast.ranking(self, judge: Id) -> List<Id> {
  claim every other: Id { result.has(other) == @can_pair(judge, other) }
  claim every i in 1..result.size { @prefers(judge, result[i - 1], result[i]) }

  var ranked = List<Id>()
  for other in 0..cast_size {
    invariant every id: Id { ranked.has(id) == (id < other and @can_pair(judge, id)) }
    invariant every j in 0..ranked.size {
      every i in 0..j { ranked[i] != ranked[j] }
    }

    if @can_pair(judge, other) { ranked.push(other) }
  }

  ranked.sort_by(other => -@appeal(judge, other))
  ranked
}
