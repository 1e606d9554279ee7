// The beam from the dog's eyes, with an arrow for the way that it will go next.
import ../rules/gaze { Gaze }
import ./scenery { x_of }

pub const dog_x = 595.0
const eyes_y = 530.0
const spot_y = 285.0
const half_width = 46.0
const half_height = 136.0

pub view Spotlight(gaze: Gaze) {
  live x = x_of(gaze.position)

  <g class="spotlight {gaze.pace.name}">
    <path class="beam" d={beam_to(@x)}/>
    <g class="spot" transform="translate({@x} {spot_y})">
      <ellipse rx={half_width} ry={half_height}/>
      <path class="aim" d="M0 {-half_height}v22M0 {half_height}v-22"/>
      <path
        class="arrow"
        d={if gaze.is_going_right { "M54 112l22 14-22 14z" } else { "M-54 112l-22 14 22 14z" }}
      />
    </g>
  </g>
}

// The outline of a cone that just wraps the spot. Its tangents are found in units where the spot is
// a circle of radius 1.
fn beam_to(x: F64) -> Text {
  across = (dog_x - x) / half_width
  down = (eyes_y - spot_y) / half_height
  squared = across * across + down * down
  spread = (squared - 1.0).sqrt()
  left = point_on_spot(x, (across - spread * down) / squared, (down + spread * across) / squared)
  right = point_on_spot(x, (across + spread * down) / squared, (down - spread * across) / squared)
  "M{dog_x} {eyes_y}L{left}A{half_width} {half_height} 0 1 1 {right}z"
}

fn point_on_spot(x: F64, across: F64, down: F64) -> Text {
  "{(x + across * half_width).to_fixed(1)} {(spot_y + down * half_height).to_fixed(1)}"
}
