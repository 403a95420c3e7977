// The parts of the picture that can be touched. The same areas are drawn and tested for a hit.
import ./layout {
  Area, Layout, Point, Stand, board_thickness, deck_height, metronome_height, plinth_height,
}
import ./pieces { Letter, Number, Piece }

// A moving arm is hard to catch, so `arm` is all of the space that it sweeps. A piece is carried by
// its `label`, which has its number or its letter.
pub type Handle = arm(Number) | plank(Letter) | clamp(Letter) | label(Piece)

pub data Patch { key handle: Handle, area: Area }

const clamp_button_width = 104.0

pub fn Handle.piece(self) -> Piece {
  match self {
    :arm(number) => :metronome(number)
    :plank(letter) | :clamp(letter) => :board(letter)
    :label(piece) => piece
  }
}

// Where two patches overlap, the later one is in front.
pub fn patches(layout: Layout) -> List<Patch> { layout.stands.flat_map(patches_of) }

fn patches_of(stand: Stand) -> List<Patch> {
  Point { x, y } = stand.foot
  (left, width) = (x - stand.width / 2.0, stand.width)
  match stand.piece {
    :metronome(number) => [
      patch(:arm(number), left, y - metronome_height, width, metronome_height - plinth_height),
      patch(:label(stand.piece), left + 6.0, y - plinth_height, width - 12.0, plinth_height),
    ]
    :board(letter) => [
      patch(:plank(letter), left, y - deck_height, width, deck_height),
      patch(:label(stand.piece), left - 12.0, y - deck_height, 60.0, deck_height),
      patch(
        :clamp(letter),
        x - clamp_button_width / 2.0,
        y - deck_height + board_thickness,
        clamp_button_width,
        deck_height - board_thickness,
      ),
    ]
  }
}

fn patch(handle: Handle, left: F64, top: F64, width: F64, height: F64) -> Patch {
  Patch { handle, area: Area { left, top, width, height } }
}

pub fn handle_at(layout: Layout, point: Point) -> Handle? {
  patches(layout).last_where(it => it.area.has(point))?.handle
}
