// Works out where each piece is drawn. The origin is the middle of the table's top, and y grows
// downward. A board is as long as it needs to be for what stands on it.
import ./arm { Tempo, fastest, slowest }
import ./arrange
import ./pieces { Letter, Number, Piece }
import ./rig { Rig }

pub const metronome_width = 122.0
pub const metronome_height = 196.0
pub const plinth_height = 48.0
pub const pivot_height = 34.0
pub const board_thickness = 24.0
pub const can_radius = 20.0
pub const deck_height: F64 = board_thickness + 2.0 * can_radius

// The length in the picture of the boards' unit of length.
pub const roll_scale = 70.0

// Arms are drawn leaning less than they do, so that neighbors can stand close together.
pub const lean_scale = 0.66

const board_overhang = 22.0
const board_clearance = 22.0
const shortest_board = 290.0
const margin = 60.0

pub data Point { x: F64, y: F64 }
pub data Area { left: F64, top: F64, width: F64, height: F64 }

pub fn Area.has(self, point: Point) -> Bool {
  @left <= point.x < @left + @width and @top <= point.y < @top + @height
}

// The point under a pixel, when this area is fitted to the bottom middle of a box of that size.
pub fn Area.point_under(self, pixel: Point, box_width: F64, box_height: F64) -> Point {
  scale = @pixel_size(box_width, box_height)
  Point {
    x: @left + @width / 2.0 + (pixel.x - box_width / 2.0) * scale,
    y: @top + @height + (pixel.y - box_height) * scale,
  }
}

pub fn Area.pixel_size(self, box_width: F64, box_height: F64) -> F64 {
  max(@width / box_width, @height / box_height)
}

// `foot` is the middle of the piece's underside, which for a board is between its cans.
pub data Stand { key piece: Piece, foot: Point, width: F64 }

// Each stand comes after the one that it rests on.
pub data Layout { stands: List<Stand>, frame: Area }

pub fn Layout.of(rig: Rig) -> Layout {
  var stands = List<Stand>()
  lay_row(edit stands, rig, none, Point { x: 0.0, y: 0.0 })
  width = max(row_width(rig, none) + 2.0 * margin, 560.0)
  top = (stands.map(it => it.foot.y).min() else 0.0).clamp(-1000.0, -deck_height)
    - metronome_height
    - 26.0
  Layout { stands, frame: Area { left: -width / 2.0, top, width, height: 34.0 - top } }
}

pub fn Layout.stand(self, piece: Piece) -> Stand? { @stands.first_where(it => it.piece == piece) }

// The metronomes, from left to right.
pub fn Layout.numbers(self) -> List<Number> {
  @stands.filter_map(it => if it.piece is :metronome(number) { some(number) } else { none })
}

// `middle` is where the middle of the base would be if it hadn't rolled.
fn lay_row(edit stands: List<Stand>, rig: Rig, base: Letter?, middle: Point) {
  var left = middle.x - row_width(rig, base) / 2.0
  for piece in arrange.riders(rig, base) {
    room = room_for(rig, piece)
    x = left + room / 2.0
    left += room
    if piece is :board(letter) {
      foot = Point { x: x + rolled(rig, letter), y: middle.y }
      stands.push(Stand { piece, foot, width: room - 2.0 * board_clearance })
      lay_row(edit stands, rig, letter, Point { x, y: middle.y - deck_height })
    } else {
      stands.push(Stand {
        piece,
        foot: Point { x: x + rolled(rig, base), y: middle.y },
        width: room,
      })
    }
  }
}

// How far a board, or the table, is drawn from its resting place.
pub fn rolled(rig: Rig, base: Letter?) -> F64 {
  // That's less than the picture's margin, and than the room between a can and its board's end.
  claim result.abs() <= 32.0

  board = rig.board(base else return 0.0) else return 0.0
  board.motion.position * roll_scale
}

fn row_width(rig: Rig, base: Letter?) -> F64 {
  arrange.riders(rig, base).sum(piece => room_for(rig, piece))
}

fn room_for(rig: Rig, piece: Piece) -> F64 {
  :board(letter) = piece else return metronome_width
  max(row_width(rig, letter) + 2.0 * board_overhang, shortest_board) + 2.0 * board_clearance
}

const highest_weight = 138.0
const lowest_weight = 44.0
const travel_per_beat: F64 = (highest_weight - lowest_weight) / F64(fastest - slowest)

// How far up the arm the weight is, from the pivot. The higher it is, the slower the arm swings.
pub fn weight_height(tempo: Tempo) -> F64 {
  highest_weight - F64(tempo - slowest) * travel_per_beat
}

pub fn tempo_at(height: F64) -> Tempo {
  (F64(slowest) + (highest_weight - height) / travel_per_beat).round()
    .to_int_clamped(slowest, fastest)
}
