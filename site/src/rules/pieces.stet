// The names of the pieces, and how one says where a piece stands.

pub const most_metronomes = 12

// Metronomes have numbers, and boards have letters.
pub type Number = Int where 1 <= it <= most_metronomes

pub table Letter | label: Str {
  a              | "A"
  b              | "B"
  c              | "C"
  d              | "D"
  e              | "E"
}

pub type Piece = metronome(Number) | board(Letter)

pub fn Piece.title(self) -> Text {
  match self {
    :metronome(number) => "Metronome {number}"
    :board(letter) => "Board {letter.label}"
  }
}

pub data Place {
  // This is none for the table itself.
  base: Letter? = none,
  // Pieces with the same base stand from left to right in the order of their ranks.
  rank: Int = 0,
  // A piece that's being carried keeps its place, but touches nothing there.
  is_lifted: Bool = false,
}

// The board that a piece's weight rests on.
pub fn Place.support(self) -> Letter? {
  // The proof of isolation takes its word for which pieces touch.
  claim result is none or result == @base

  if @is_lifted { none } else { @base }
}
