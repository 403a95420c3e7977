// Writes an arrangement as a line of text, for the experiments and for links. A number is a
// metronome's tempo, and brackets are a board with what stands on it, as in "90 [120 [118 122]]". A
// board that's held has "!" after its opening bracket.
import ./arm { Tempo }
import ./arrange
import ./pieces { Letter }
import ./rig { Rig }

pub fn write(rig: Rig, base: Letter? = none) -> Text {
  words = arrange.riders(rig, base).filter_map(piece => match piece {
    :metronome(number) => rig.metronome(number).map(it => "{it.tempo}")
    :board(letter) =>
      rig.board(letter).map(it => "[{if it.is_clamped { "!" } else { "" }}{write(rig, letter)}]")
  })

  words.join(" ")
}

// Returns none unless all of the text makes sense, and there are enough pieces to build it.
pub fn read(text: Str) -> Rig? {
  var rig = Rig {}, open = List<Letter>()
  for word in text.replace("[", " [ ").replace("]", " ] ").replace("!", " ! ").words() {
    match word {
      "[" => open.push(try arrange.add_board(edit rig, open.last()))
      "]" => _ = try open.pop()
      "!" => (try rig.board(try open.last())).clamp(true)
      else => _ = try arrange.add_metronome(edit rig, open.last(), try Tempo.of(try word.to_int()))
    }
  }

  if open.is_empty() { rig } else { none }
}
