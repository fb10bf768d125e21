// The inside of the cupboard: its paper, its shelves, and the clutter at the back.
import ./staging { Layout, shelf_y }

// Each silhouette is drawn up from the middle of its base.
table Clutter | outline: Literal {
  teapot      | "M-24 0Q-44 -22 -33 -44L-52 -62H-42L-27 -54Q-18 -66 -6 -68A7 7 0 1 1 6 -68Q22 -66 30 -52C62 -62 58 -14 33 -16Q30 -6 24 0ZM35 -43V-25C48 -26 50 -48 35 -43Z"
  bottle      | "M-17 0V-68Q-17 -82 -6 -90V-110H-8V-120H8V-110H6V-90Q17 -82 17 -68V0ZM-12 -58V-22H12V-58Z"
  bowls       | "M-20 0Q-42 -10 -44 -32H44Q42 -10 20 0ZM-41 -35L-44 -46H44L41 -35ZM-41 -49L-45 -57L43 -64L41 -49Z"
  grater      | "M-30 0L-20 -84H-15C-15 -110 15 -110 15 -84H20L30 0ZM-9 -84H9C9 -101 -9 -101 -9 -84ZM-12 -68v5h24v-5ZM-14 -52v5h28v-5ZM-16 -36v5h32v-5ZM-18 -20v5h36v-5Z"
  mugs        | "M-24 0V-44H20V-37C42 -40 42 -6 20 -9V0ZM20 -30V-16C32 -14 32 -32 20 -30ZM22 -47V-91H-22V-84C-44 -87 -44 -53 -22 -56V-47ZM-22 -77V-63C-34 -61 -34 -79 -22 -77Z"
  jar         | "M-22 0Q-28 0 -28 -8V-54Q-28 -62 -21 -65H21Q28 -62 28 -54V-8Q28 0 22 0ZM-24 -68V-80H24V-68ZM-18 -46V-20H18V-46Z"
  carton      | "M-34 0V-106L-42 -118L-4 -108L38 -120L34 -106V0ZM-20 -58A20 20 0 1 0 20 -58A20 20 0 1 0 -20 -58Z"
}

const clutter_spacing = 93.0

pub view Scenery(layout: Layout) {
  <g aria-hidden="true">
    <pattern id="paper" width="36" height="36" patternUnits="userSpaceOnUse">
      <rect class="paper" width="36" height="36"/>
      <path class="sprig" d="M9 5l3 4l-3 4l-3 -4ZM27 23l3 4l-3 4l-3 -4Z"/>
    </pattern>
    <rect width={layout.width} height={layout.height()} fill="url(#paper)"/>
    for shelf in 0..=layout.tub_shelves {
      <g transform="translate(0 {shelf_y(shelf)})">
        for spot in 0..(layout.width / clutter_spacing).to_int_clamped(0, 20) {
          <path
            class="clutter"
            d={Clutter.all[(spot * (shelf + 1) + shelf * 2) % Clutter.all.size].outline}
            transform="translate({(F64(spot) + 0.55) * clutter_spacing} -10)"
          />
        }
        <rect class="shelf-top" y="-12" width={layout.width} height="16"/>
        <rect class="shelf-shadow" y="28" width={layout.width} height="9"/>
        <rect class="shelf-front" y="4" width={layout.width} height="24"/>
      </g>
    }
    <g class="sign" transform="translate(92 0) rotate(-4)">
      <path d="M-46 -6V18M46 0V18"/>
      <rect x="-72" y="14" width="144" height="28" rx="5"/>
      <text y="33">"Lonely Lids Club"</text>
    </g>
  </g>
}
