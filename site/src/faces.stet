// A face is drawn around the point between its eyes, and is about 40 units wide.

pub table Mood | mouth: Literal                 | brows: Literal {
  hopeful      | "M-5 9Q0 13 5 9"               | ""
  happy        | "M-7 8Q0 20 7 8Z"              | ""
  restless     | "M-4 12L5 10"                  | "M-15 -6H-4M4 -6H15"
  lonely       | "M-5 13Q0 8 5 13"              | "M-15 -6L-6 -10M15 -6L6 -10"
  smitten      | "M-6 8Q0 19 6 8Z"              | ""
  haughty      | "M-4 10Q1 7 6 10"              | "M-14 -7L-5 -6M5 -8Q10 -13 15 -9"
  shocked      | "M0 8C5 8 5 17 0 17S-5 8 0 8Z" | "M-14 -10Q-9 -14 -4 -11M14 -10Q9 -14 4 -11"
  weeping      | "M-7 15Q0 1 7 15Z"             | "M-15 -6L-6 -10M15 -6L6 -10"
}

pub const heart_path = "M0 7C-12 -1 -6 -10 0 -4C6 -10 12 -1 0 7Z"

pub view Face(mood: Mood) {
  <g class="face {mood.name}">
    for side in [-1, 1] {
      <g transform="translate({side * 9} 0)"><Eye mood={mood}/></g>
    }
    <path d={mood.brows}/>
    <path d={mood.mouth} class.open={mood.mouth.ends_with("Z")}/>
  </g>
}

view Eye(mood: Mood) {
  match mood {
    :smitten => <path class="heart-eye" d={heart_path}/>
    :haughty => <path d="M-5 0Q0 5 5 0"/>
    :weeping => <g>
      <path d="M-5 1Q0 -4 5 1"/>
      <path class="tear" d="M0 2C5 9 4 12 0 12S-5 9 0 2Z"/>
    </g>
    else => <g class="eye">
      <circle class="white" r="6"/>
      <circle class="pupil" r="2.8"/>
    </g>
  }
}
