// Drawings of lids and tubs. A lid is drawn around its center, and a tub up from its base.
import ./faces { Face, Mood }
import ./pieces { Piece, PieceSize, Shape }

// The paths below have a radius of 50, and are scaled to these.
pub table radius(size: PieceSize) -> F64 {
  :small  => 30.0
  :medium => 43.0
  :large  => 57.0
}

fn scale(piece: Piece) -> F64 { radius(piece.size) / 50.0 }

// Faces vary less than bodies do, so that a small one can still be read.
fn face_scale(piece: Piece) -> F64 { 0.5 + scale(piece) / 2.0 }

pub fn rim_height(tub: Piece) -> F64 { 74.0 * scale(tub) }

// How far a lid's center is above its feet, when it stands.
pub fn standing_height(lid: Piece) -> F64 { 1.22 * radius(lid.size) }

table outline(shape: Shape) -> Literal {
  :round      => "M-50 0A50 50 0 1 1 50 0A50 50 0 1 1 -50 0Z"
  :square     => "M-38 -46H38Q47 -46 47 -37V39Q47 48 38 48H-38Q-47 48 -47 39V-37Q-47 -46 -38 -46Z"
  :triangular => "M-8 -52Q0 -65 8 -52L55 34Q62 48 46 48H-46Q-62 48 -55 34Z"
}

table body(shape: Shape) -> Literal {
  :round      => "M-48 -74C-50 -24 -36 0 -18 0H18C36 0 50 -24 48 -74Z"
  :square     => "M-45 -60L-42 -6Q-42 0 -36 0H36Q42 0 42 -6L45 -60Z"
  :triangular => "M-53 -55L-37 -5Q-35 0 -30 0H30Q35 0 37 -5L53 -55Z"
}

pub view Tub(piece: Piece, mood: Mood) {
  <g class="plastic {piece.color.name}">
    <g transform="scale({scale(piece)})">
      <path class="body" d={body(piece.shape)}/>
      <path class="shine" d="M-36 -40L-31 -20"/>
      <g transform="translate(0 -74) scale(1 0.5)">
        <path class="rim" d={outline(piece.shape)}/>
        <path class="hollow" d={outline(piece.shape)} transform="translate(0 1) scale(0.82)"/>
      </g>
    </g>
    <g transform="translate(0 {-29.0 * scale(piece)}) scale({face_scale(piece)})">
      <Face mood={mood}/>
    </g>
  </g>
}

// A lid stands on its edge, unless it's seated on a tub.
pub view Lid(piece: Piece, mood: Mood, is_seated: Bool = false, has_suitcase: Bool = false) {
  face_y = if piece.shape == :triangular and not is_seated { 10.0 * scale(piece) } else { -3.0 }

  <g class="plastic {piece.color.name}" class.seated={is_seated}>
    <g transform="scale({scale(piece)})">
      <path class="legs" d="M-14 44V60H-23M14 44V60H23"/>
      <g class="disc">
        <path class="edge" d={outline(piece.shape)}/>
        <path class="rim" d={outline(piece.shape)}/>
        <path class="groove" d={outline(piece.shape)} transform="translate(0 1.5) scale(0.82)"/>
      </g>
    </g>
    <g transform="translate(0 {face_y}) scale({face_scale(piece)})"><Face mood={mood}/></g>
    if has_suitcase {
      <g
        class="suitcase"
        transform="translate({radius(piece.size) + 10.0} {radius(piece.size) - 10.0}) rotate(-8)"
      >
        <path d="M-6 -11V-17H6V-11"/>
        <rect x="-16" y="-11" width="32" height="23" rx="4"/>
        <path d="M-9 -11V12M9 -11V12"/>
      </g>
    }
  </g>
}

// A piece by itself, for use beside its name.
pub view Portrait(piece: Piece, mood: Mood = :hopeful) {
  <svg class="portrait" viewBox="-70 -70 140 142" aria-hidden="true">
    match piece.kind {
      :lid => <Lid piece={piece} mood={mood}/>
      :tub => <g transform="translate(0 {54.0 * scale(piece)})"><Tub piece={piece} mood={mood}/></g>
    }
  </svg>
}
