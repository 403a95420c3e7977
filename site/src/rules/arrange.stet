// Adds, moves and removes pieces. Every piece always rests on the table, by way of any boards below
// it.
import ./arm { Tempo }
import ./board { Board }
import ./holds { keeps_holds, stays_held }
import ./pieces { Letter, Number, Piece, Place, most_metronomes }
import ./rig { Metronome, Rig }

// A gap to put a piece in. `index` counts the other pieces that will be on its left.
pub data Spot { base: Letter?, index: Int }

pub fn all_pieces(rig: Rig) -> List<Piece> {
  rig.metronomes.map(it => Piece.metronome(it.number))
    + rig.boards.map(it => Piece.board(it.letter))
}

pub fn place_of(rig: Rig, piece: Piece) -> Place? {
  match piece {
    :metronome(number) => rig.metronome(number)?.place
    :board(letter) => rig.board(letter)?.place
  }
}

fn change_place(edit rig: Rig, piece: Piece, change: fn(edit Place)) {
  match piece {
    :metronome(number) => if edit rig.metronome(number) is some(it) { change(edit it.place) }
    :board(letter) => if edit rig.board(letter) is some(it) { change(edit it.place) }
  }
}

// The pieces that stand directly on a board, or on the table, from left to right.
pub fn riders(rig: Rig, base: Letter?) -> List<Piece> {
  all_pieces(rig)
    .filter(piece => place_of(rig, piece) is some(place) and place.base == base)
    .sorted_by(piece => place_of(rig, piece)?.rank else 0)
}

// Whether lifting `carrier` would lift `piece`, which is true of a piece and itself.
pub fn carries(rig: Rig, carrier: Piece, piece: Piece) -> Bool {
  if carrier == piece { return true }
  base = place_of(rig, piece)?.base else return false
  carries(rig, carrier, :board(base))
}

// A board can't stand on itself, or on anything that it carries.
pub fn can_stand(rig: Rig, piece: Piece, base: Letter?) -> Bool {
  letter = base else return true
  rig.board(letter) is not none and not carries(rig, piece, :board(letter))
}

pub fn right_end(rig: Rig, base: Letter?) -> Spot { Spot { base, index: riders(rig, base).size } }

// Does nothing if the piece can't stand there.
pub fn move(edit rig: Rig, piece: Piece, spot: Spot) {
  claim keeps_holds(old rig, rig)

  if not can_stand(rig, piece, spot.base) { return }
  var row = riders(rig, spot.base).filter(it => it != piece)
  row.insert(spot.index.clamp(0, row.size), piece)
  line_up(edit rig, row, spot.base)
}

fn line_up(edit rig: Rig, row: [Piece], base: Letter?) {
  claim keeps_holds(old rig, rig)

  for rank, piece in row {
    change_place(edit rig, piece, place => place = Place { ..place, base, rank })
  }
}

pub fn set_lifted(edit rig: Rig, piece: Piece, is_lifted: Bool) {
  claim keeps_holds(old rig, rig)

  change_place(edit rig, piece, place => place.is_lifted = is_lifted)
}

// These two return none if every number, or every letter, is taken.
pub fn add_metronome(edit rig: Rig, base: Letter?, tempo: Tempo) -> Number? {
  claim keeps_holds(old rig, rig)

  for number in 1..=most_metronomes {
    if rig.metronome(number) is not none { continue }
    rig.metronomes.push(Metronome { number, tempo })
    move(edit rig, :metronome(number), right_end(rig, base))
    return number
  }

  none
}

pub fn add_board(edit rig: Rig, base: Letter?) -> Letter? {
  claim keeps_holds(old rig, rig)

  letter = try Letter.all.first_where(it => rig.board(it) is none)
  rig.boards.push(Board(letter))
  move(edit rig, :board(letter), right_end(rig, base))
  letter
}

// What stood on a board is set down where the board was.
pub fn remove(edit rig: Rig, piece: Piece) {
  claim every board in old rig.boards {
    piece == Piece.board(board.letter) or any it in rig.boards { stays_held(board, it, none) }
  }

  base = (place_of(rig, piece) else return).base
  match piece {
    :metronome(number) => rig.metronomes.retain(it => it.number != number)
    :board(letter) => {
      row = riders(rig, base).flat_map(it => if it == piece { riders(rig, letter) } else { [it] })
      rig.boards.retain(it => it.letter != letter)
      line_up(edit rig, row, base)
    }
  }
}
