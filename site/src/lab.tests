import ./helpers { FakeSpeaker, played }
import ./rules/arm { Side, Tempo }
import ./rules/arrange { Spot }
import ./rules/fixtures { Heard, heard_by_place, rig_of }
import ./rules/layout { Layout }
import ./rules/notation
import ./rules/pieces { Letter }

with Speaker = FakeSpeaker {}

fn frame(steps: Size) -> Frame { Frame { steps, ends_at: 0.0, speed: 1.0 } }

// Runs a trial to its result, in frames of this many steps.
fn run(take lab: Lab, start: Start, steps: Size) -> (Outcome, List<Heard>) {
  earlier = Speaker.play.calls.size
  lab.begin_trial(start)
  loop {
    Finding { outcome, .. } = lab.advance(frame(steps), :clockwork) else continue
    end = if outcome is :in_step(tenths) { tenths * 100 + 5000 } else { 120_000 }
    expect end <= lab.world.now() < end + 2 * steps
    row = Layout.of(lab.world.rig).numbers().map(it => Int(it))
    ticks = played()[earlier..]
    return (outcome, heard_by_place(ticks, row, end))
  }
}

// The first tenth from which all share one color for five seconds, if those are over by 120. It's
// found on a plain world, with no trial to judge it.
fn plain_time(rig: Rig, start: Start) -> Int? {
  var plain = World { rig: released(rig, start) }, in_one_color: List<Bool> = [false]
  for _ in 0..1200 {
    _ = plain.advance(50)
    colors = rig.metronomes.map(it => plain.camps.color_of(it.number))
    in_one_color.push(colors.all(color => color is not none and color == colors[0]))
  }

  for tenth in 0..=1150 {
    if in_one_color[tenth..=tenth + 50].all(it => it) { return tenth }
  }

  none
}

test "the time to agree is that of a plain model, even where colors come and go" {
  rig = rig_of(
    each("[120 120]", "[120 126]", "[120 130]", "120 121", "[[118] [123]]", "[!100 140]")
  )
  start: Start = each(1, 7, 9999)
  (outcome, _) = run(Lab(rig), start, 7)
  expect plain_time(rig, start) == if outcome is :in_step(tenths) { some(tenths) } else { none }
}

fn said_of(arrangement: Str) -> Text {
  rig = rig_of(arrangement)
  (outcome, _) = run(Lab(rig), 1, 50)
  said = Finding { rig, start: 1, outcome }.verdict()
  camps = if said is :not_in_step(sizes) { ", {verdict.describe_camps(sizes)}" } else { "" }
  said.headline() + camps
}

test said_of {
  "[!120 121]"          => "In step by luck at 97.3 s"
  "120 121"             => "In step by luck at 97.3 s"
  "[[!120 121]]"        => "In step by luck at 97.3 s"
  "[120 121] [121 122]" => "In step by luck at 97.7 s"
  "[![120] [121]]"      => "In step by luck at 95.5 s"
  "[120 121] 122"       => "Not in step, one camp of 2"
  "[120 121]"           => "In step at 10.4 s"
  "[120 121] []"        => "In step at 10.4 s"
  "[[120] [121]]"       => "In step at 9.7 s"
  "[![120 121]]"        => "In step at 12.3 s"
  "[120 121 [!]]"       => "In step at 12.3 s"
}

// A frame has from no steps to 180.
test "the ticks and the result are the same however long the frames are" {
  set_time_limit(120s)
  rig = rig_of(each("[119 121 120 122 118]", "[120 121 168 119 120]", "120 120 120 120 121 [120]"))
  expect run(Lab(rig), 7, each(1, 8, 125, 180)) == run(Lab(rig), 7, 50)
}

type Move =
  | add_metronome(Letter?, Tempo)
  | add_board(Letter?)
  | carry(piece: u8, base: Letter?, index: u8)
  | remove(piece: u8)
  | clamp(Letter)
  | wait(u8)

test "a trial repeats exactly from a link, however its table was built" (
  moves: List<Move>,
  start: Start,
) {
  set_time_limit(120s)
  var lab = Lab(rig_of("[119 [121 122] 120] [118 120]"))
  lab.disturb(world => world.scatter(start))
  for move in moves {
    pieces = arrange.all_pieces(lab.world.rig)
    if move is :wait(steps) { _ = lab.advance(frame(Int(steps)), :clockwork) }
    lab.change_rig(rig => match move {
      :add_metronome(base, tempo) => _ = arrange.add_metronome(edit rig, base, tempo)
      :add_board(base) => _ = arrange.add_board(edit rig, base)
      :carry(piece, base, index) if not pieces.is_empty() =>
        arrange.move(edit rig, pieces[Int(piece) % pieces.size], Spot { base, index })
      :remove(piece) if not pieces.is_empty() =>
        arrange.remove(edit rig, pieces[Int(piece) % pieces.size])
      :clamp(letter) => if edit rig.board(letter) is some(board) { board.clamp(true) }
      else => {}
    })
  }

  linked = Lab(rig_of(notation.write(lab.world.rig)))
  expect run(lab, start, 37) == run(linked, start, 50)
}

test "each tick of a frame that's cut at a tenth is cued at its own moment" {
  var lab = Lab(rig_of("187 [120 121]"))
  lab.begin_trial(1)
  for count in 1..=12 {
    _ = lab.advance(Frame { steps: 180, ends_at: F64(count) * 120.0, speed: 3.0 }, :clockwork)
  }

  expect lab.world.now() == 4320 and Speaker.play.calls.size > 20
  for call in Speaker.play.calls {
    expect (call.args.cue.at * 3.0).is_near(F64(call.args.tick.at), 1e-6)
  }
}

test "a trial goes on only if its rig is left as it was, and undoing a change doesn't help" {
  var lab = Lab(rig_of("[120 120]"))
  lab.begin_trial(1)
  lab.change_rig(rig => rig.metronomes[0].tempo = 120)
  expect lab.progress is :running(_)
  for tempo in [Tempo(121), 120] { lab.change_rig(rig => rig.metronomes[0].tempo = tempo) }
  expect lab.advance(frame(60_000), :clockwork) is none and lab.progress is :interrupted
}

test "a trial keeps nothing of a knock, even one that no step has taken yet" {
  rig = rig_of("[120 [121]]")
  var lab = Lab(rig)
  lab.change_rig(it => it.knock())
  _ = lab.advance(frame(each(0, 1, 100)), :clockwork)
  expect run(lab, 7, 50) == run(Lab(rig), 7, 50)
}
