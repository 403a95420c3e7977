# Metronomes on a Board

Clockwork metronomes stand on boards that roll on cans. Start them, and hear their scattered ticks
gather into step. Nothing tells them to agree: each arm is a pendulum with an escapement, and its
recoil rolls the board under the others. The page synthesizes every tick, and colors the camps that
are keeping time.

It's written in Stet, whose pages are experimental. This one has only been tried in Chromium.

    stet run --watch    # serves it, and prints its address
    stet prove --thorough
    stet test --thorough --scripts

## Using it

Press **Start them**, or choose one of the seven experiments along the top.

- Tap an arm to flick it, or drag it sideways and let go. Drag up or down to slide its weight.
- Press a board to hold it, and drag to roll it. **Hold** clamps it until you let it go.
- Drag a number or a letter to carry its metronome or board, even onto another board. Tap one for
  controls that also work from the keyboard.
- You can have up to twelve metronomes and five boards. **Undo** takes back a change to the
  arrangement, the weights or the clamps, and doesn't turn back time.
- The address keeps the arrangement, so you can reload it or send it to a friend. It opens at rest,
  with its pieces named afresh from left to right.
- Press `?` for the keys, and for why it works.

A stopped metronome can be woken by the board under it. A hidden tab is paused.

## The rules

### Every tick heard matches exactly one kick

**Proved.** A step that reports a kick adds one kick to the arm's speed, and any other step of a free
arm adds none. Only a cocked escapement kicks, and never while its arm is held (`rules/arm.stet`).
The ticks that a frame sends to the speaker are the kicks of that frame's steps, once each and in
order (`sound/playback.stet`). The compiler checks that nothing else sends it one (`app.stet`).

**Only tested.** Ticks are timed and panned rightly, each voice is a single stroke, and a pause or a
hidden tab neither plays ticks nor saves them up. The Web Audio code is run in Chromium, but no test
listens to it. While the page is muted, or the browser forbids sound, kicks go unheard.

### Two metronomes share a color only after staying close for several swings

Here that means eight whole swings. Each of either one's last nine ticks had a tick from the other
within 40 ms, with both arms going the same way. The newest may still be waiting out its 40 ms. So
arms that tick together but swing opposite ways don't share a color.

**Proved.** That holds for every pair with the same color, by the page's record of recent ticks.
Being close to the same third metronome isn't enough (`rules/camps.stet`). The record invents no
tick, and drops a metronome that has been silent for over 1.3 seconds (`rules/timing.stet`).

**Only tested.** The record has each recent tick once and in order. Metronomes that keep time do get
a color, a camp keeps its color, and the picture shows those colors.

### Holding a board still stops all influence through it

**Proved.** Take any set of pieces that touches the rest only at held boards. However the rest are
tuned and moving, that set moves in exactly the same way, for any number of steps
(`rules/isolation.stet`). That covers neighbors on a held board, and the boards above and below it.
A clamped board doesn't move (`rules/board.stet`).

**Only tested.** The button and a finger really hold a board, and influence does pass through one
that isn't held. Metronomes that are cut off keep their color until they've drifted apart.

### The rest

The physics is a toy, with heavier weights than real metronomes have, so that they agree in about 20
seconds. It's tested that a metronome on the table ticks at its marked tempo, and that each
experiment does what its hint says from several random starts. Gestures, Undo, links and the panels'
figures are tested too.

## The code

In site/src, rules/ has the physics, the camps, the layout and the gestures, with no vars or views.
sound/ makes and schedules the ticks, and views/ draws. The files beside them hold the page's state.

The page uses Stet's look, icons, dialog, toasts, tooltips, shortcuts and undo. It leaves out:

- widgets/tabs, because choosing an experiment replaces the table. An arrow key shouldn't do that,
  and choosing the same one again should.
- extra/sortable, because it orders rows, and these pieces are nested shapes in a moving picture.
- extra/gestures and extra/zoomable, because they merge fingers into one pan or zoom, and here each
  finger holds its own piece.
