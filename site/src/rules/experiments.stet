// The arrangements that the page offers, each with something to try.
import ./notation
import ./rig { Rig }

pub table Experiment | title: Str          | arrangement: Str {
  gather             | "Falling into step" | "[119 121 120 122 118]"
  camps              | "Two camps"         | "[108 161 108 160 108 159]"
  bridge             | "The bridge"        | "[[119 118 119] [121 122 121]]"
  tower              | "The tower"         | "[118 [119 [121 122] 121] 119]"
  outsiders          | "All aboard"        | "117 122 [120 121] 119 124"
  rebel              | "The rebel"         | "[120 121 168 119 120]"
  crowd              | "The crowd"         | "[159 162 160 [158 161 160 159 162 160] 161 158 160]"
}

pub table Experiment.hint(self) -> Str {
  :gather    => "No two are set alike, yet in about half a minute they tick as one. Then tap an arm, and hear the rest pull it back."
  :camps     => "Three slow and three quick share a board, and each finds its own kind. Slide a weight to make one change sides."
  :bridge    => "These two crews can only feel each other through board A. Once they agree, hold it, and hear them part."
  :tower     => "The recoil climbs three floors. Hold board B, and the top is cut off from the bottom."
  :outsiders => "The table doesn't budge, so these four never settle. Drag each by its number onto the board."
  :rebel     => "One is far too quick to be won over. Slide its weight up a little at a time, and find where it gives in."
  :crowd     => "Twelve at once, like rain that turns into a march. Hold board B, and its six drift while the rest march on."
}

pub fn Experiment.rig(self) -> Rig {
  notation.read(@arrangement) else panic("an experiment's arrangement can't be read")
}

// Hints ask for weights to be slid, pieces moved and boards held, so only the counts have to match.
pub fn Experiment.describes(self, rig: Rig) -> Bool {
  own = @rig()
  rig.metronomes.size == own.metronomes.size and rig.boards.size == own.boards.size
}
