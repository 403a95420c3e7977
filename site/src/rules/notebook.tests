fn entry(id: Str, arrangement: Str = "[120 120]", start: Start = 1) -> Entry {
  Entry { id, arrangement, experiment: :gather, start, outcome: :not_in_step([]) }
}

test "the notebook keeps the last twenty, newest first, and a deleted one leaves the others" {
  var book = Notebook()
  for count in 1..=21 { book.add(entry("{count}")) }
  expect book.entries.map(it => it.id) == List.filled_by(20, i => "{21 - i}")
  book.delete("21")
  expect book.entries.map(it => it.id) == List.filled_by(19, i => "{20 - i}")
}

fn marked(older: Str, newer: Str, start: Start) -> Text {
  var book = Notebook()
  book.add(entry("older", older))
  book.add(entry("newer", newer, start))
  expect book.differences("older") == Differences {}
  found = book.differences("newer")
  (found.pieces.map(it => it.title()) + if found.is_start { ["start"] } else { [] }).join(", ")
}

test marked {
  "[120 121]", "[120 121]", 1            => ""
  "[120 121]", "[120 121]", 2            => "start"
  "[120 168 119]", "[120 122 119]", 1    => "Metronome 2"
  "[120 121]", "[121 120]", 1            => "Metronome 1, Metronome 2"
  "[![120] [121]]", "[[120] [!90]]", 2   => "Metronome 2, Board A, Board C, start"
  "[120 121]", "[120 122 121]", 2        => ""
  "[120 121]", "[120] 122", 2            => ""
  "[120 121]", "[!120 122] []", 2        => ""
  "[120 121] []", "[] [120 122]", 2      => ""
  "[120 [121]]", "[[120] 122]", 2        => ""
  "[120 121] [] []", "[120 122] [[]]", 2 => ""
}

test "the longest time is among those that came into step, and not by luck" {
  var book = Notebook()
  book.add(entry("none"))
  expect book.longest_time() is none
  for tenths in [90, 184, 41] {
    book.add(Entry { ..entry("{tenths}"), outcome: :in_step(tenths) })
  }

  book.add(Entry { ..entry("lucky", "[!120 121]"), outcome: :in_step(973) })
  expect book.longest_time() == 184
}
