// The record of trials, and how each compares with the one before.
import fields
import json { Json }
import ./experiments { Experiment }
import ./notation
import ./pieces { Piece }
import ./rig { Rig }
import ./trial { Outcome, Start }
import ./verdict { Verdict }

const most_entries = 20

// `experiment` is the one whose hint the table had.
pub data Entry {
  id: Text,
  arrangement: Text,
  experiment: Experiment,
  start: Start,
  outcome: Outcome,
}

pub Entry is fields.Fields

// The newest entry comes first.
pub type Notebook { pub readonly entries: List<Entry> }

pub Notebook is Json

pub fn Notebook.new() -> Notebook { Notebook { entries: [] } }

pub fn Notebook.add(edit self, entry: Entry) {
  claim @entries == [entry] + old @entries[..min(@entries.size, 19)]

  @entries.insert(0, entry)
  @entries.truncate(most_entries)
}

pub fn Notebook.delete(edit self, id: Str) {
  claim @entries == old @entries.filter(it => it.id != id)

  @entries.retain(it => it.id != id)
}

// Only an entry that was written by hand could fail to read, and it's then a bare table.
pub fn Entry.rig(self) -> Rig { notation.read(@arrangement) else Rig {} }

pub fn Entry.verdict(self) -> Verdict { Verdict.of(@outcome, @rig()) }

// A metronome is here for its weight, and a board for its clamp.
pub data Differences { pieces: List<Piece> = [], is_start: Bool = false }

// What sets an entry apart from the next older one. That's nothing if their pieces stand otherwise.
pub fn Notebook.differences(self, id: Str) -> Differences {
  index = @entries.find_where(it => it.id == id) else return Differences {}
  [newer, older, ..] = @entries[index..] else return Differences {}

  // A table that's read is named from left to right, so two of one shape have the same names.
  (rig, other) = (newer.rig(), older.rig())
  if rig.metronomes.map(it => it.place) != other.metronomes.map(it => it.place)
      or rig.boards.map(it => it.place) != other.boards.map(it => it.place) {
    return Differences {}
  }

  weights = rig.metronomes.filter(it => other.metronome(it.number)?.tempo != it.tempo)
  clamps = rig.boards.filter(it => other.board(it.letter)?.is_clamped != it.is_clamped)
  Differences {
    pieces: weights.map(it => Piece.metronome(it.number))
      + clamps.map(it => Piece.board(it.letter)),
    is_start: newer.start != older.start,
  }
}

// The time that has a full bar, in tenths.
pub fn Notebook.longest_time(self) -> Int? {
  @entries.filter_map(it => it.verdict().earned_time()).max()
}
