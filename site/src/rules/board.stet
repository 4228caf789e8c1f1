// Where things are in the drawing of the qin. It lies as it does before a player, with the bridge
// at the right and the dots along the far side.
import ./fingering { Pointer }
import ./hands { Aim }
import ./motion { Motion }
import ./pitch { StringNumber, string_count }
import ./places { string_length }

// On a phone the qin is shorter, and stands with its bridge at the top, as it hangs on a wall.
pub table Board | length: F64 | nut_x: F64 | bridge_x: F64 {
  long          | 1280.0      | 46.0       | 1166.0
  short         | 920.0       | 34.0       | 834.0
  upright       | 638.0       | 26.0       | 562.0
}

pub table board_for(window_width: Int) -> Board {
  0..=639   => :upright
  640..=999 => :short
  else      => :long
}

pub const board_width = 304.0
pub const middle_y = 168.0

pub fn Board.x(self, position: Int) -> F64 {
  @bridge_x + (@nut_x - @bridge_x) * F64(position) / F64(string_length)
}

// The strings draw together a little toward the nut.
pub fn Board.string_gap(self, x: F64) -> F64 { 23.5 + 4.0 * (x - @nut_x) / (@bridge_x - @nut_x) }

pub fn Board.y(self, string: StringNumber, x: F64) -> F64 {
  middle_y + F64(string - 4) * @string_gap(x)
}

pub fn Board.dot_y(self, x: F64) -> F64 { @y(1, x) - 19.0 }

pub fn Board.view_box(self) -> Text {
  if self != :upright { "0 0 {@length} {board_width}" } else { "0 0 {board_width} {@length}" }
}

// Everything is drawn as if it lay flat, and this stands it up.
pub fn Board.transform(self) -> Text {
  if self != :upright { "" } else { "translate(0 {@length}) rotate(-90)" }
}

// Takes a point of the picture, as fractions of its width and height, to where it would lie flat.
pub fn Board.lay_flat(self, right: F64, down: F64) -> (F64, F64) {
  match self {
    :long | :short => (right * @length, down * board_width)
    :upright => ((1.0 - down) * @length, right * board_width)
  }
}

pub fn Board.aim(self, x: F64, y: F64, pointer: Pointer) -> Aim {
  claim result.pointer == pointer

  along = (@bridge_x - x) / (@bridge_x - @nut_x) * F64(string_length)
  across = 4.0 + (y - middle_y) / @string_gap(x.clamp(@nut_x, @bridge_x))
  Aim {
    string: across.round().to_int_clamped(1, string_count),
    position: along.round().to_int_clamped(1, string_length),
    pointer,
  }
}

// The outline is in the Confucius style, with square notches at the neck and the waist.
pub fn Board.body_path(self) -> Text {
  var near = List<Text>(), far = List<Text>()
  for step in 0..=640 {
    x = 8.0 + (@length - 16.0) * F64(step) / 640.0
    far.push(point(x, middle_y - @half_width(x)))
    near.push(point(x, middle_y + @half_width(x)))
  }

  "M{(far + near.reversed()).join("L")}Z"
}

fn Board.half_width(self, x: F64) -> F64 {
  along = (@bridge_x - x) / (@bridge_x - @nut_x)
  taper = if along < 0.2 { 130.0 - 14.0 * (0.2 - along) } else { 130.0 - 30.0 * (along - 0.2) }
  neck = 12.0 * rounded(min(x - @x(15_500), @x(2_500) - x), 26.0)
  waist = 9.0 * rounded(min(x - @x(67_000), @x(50_500) - x), 14.0)
  ends = 34.0 * (1.0 - rounded(min(x - 8.0, @length - 8.0 - x), 26.0))
  taper - neck - waist - ends
}

// Rises from 0 to 1 along a quarter of an ellipse, as `inset` goes from 0 to `radius`.
fn rounded(inset: F64, radius: F64) -> F64 {
  (1.0 - (1.0 - (inset / radius).clamp(0.0, 1.0)).powi(2)).sqrt()
}

// `loops` outlines all the ground that a string covers, and `wave` is the part that swings, at this
// moment. `still` is the rest of it, from a finger that's pressing to the nut.
pub data StringPaths { loops: Text, wave: Text, still: Text }

const widest_swing = 13.5

pub fn Board.string_paths(self, motion: Motion) -> StringPaths {
  string = motion.vibration.string
  steps = if motion.is_moving() { 120 } else { 1 }
  var above = List<Text>(), below = List<Text>(), wave = List<Text>()
  for step, swing in motion.shape(steps) {
    x = @x(motion.vibration.length * step / steps)
    y = @y(string, x)
    above.push(point(x, y - swing.reach * widest_swing))
    below.push(point(x, y + swing.reach * widest_swing))
    wave.push(point(x, y + swing.offset * widest_swing))
  }

  still = [@x(motion.vibration.length), @nut_x].map(x => point(x, @y(string, x)))
  StringPaths {
    loops: "M{(above + below.reversed()).join("L")}Z",
    wave: "M{wave.join("L")}",
    still: "M{still.join("L")}",
  }
}

fn point(x: F64, y: F64) -> Text { "{x.to_fixed(1)} {y.to_fixed(1)}" }
