# Metronomes on a Board

This page is for anyone who has seen metronomes fall into step, and wants to meddle with the
experiment. Clockwork metronomes stand on boards that roll on cans. Nothing tells them to agree, but
each arm's recoil rolls the board under the others. The page synthesizes every tick, colors the
camps that are keeping time, and times how long they take. The physics is a toy, with heavier
weights than real metronomes have, so that they agree in about 20 seconds.

## Running it

The page is written in Stet, whose pages are experimental, and it has only been tried in Chromium.
You need `stet` and node on the PATH, and Chromium too for the tests.

    stet run --watch                  # Serves the page at http://127.0.0.1:8080.
    stet prove --thorough             # Proves the claims, in about a minute.
    stet test --thorough --scripts    # Runs the tests, in about ten minutes.

Press **Start them**, or choose one of the seven experiments along the top. Press `?` for help.

## An example

1. Open `http://127.0.0.1:8080/?table=[120 121]`. Two metronomes share a board, and are set to 120
   and 121 ticks a minute.
2. Press **Run trial**. They soon share a color, and the clock gives way to "In step at 10.4 s".
3. Press **Hold** under the board to clamp it, and press **Run trial** again. You can press **3×**
   to shorten the wait. This time it says "In step by luck at 97.3 s". The two can't feel each other
   now, and only drifted past each other slowly enough to count.

The notebook now has both results. It marks the clamp as the difference, and only the first has a
bar.

In the address, a number from 60 to 200 is a metronome's tempo, brackets are a board with what
stands on it, and `!` clamps a board. Pieces are written from left to right.

| Address | What it opens |
|-|-|
| `?table=[!120 121]` | The example's table, with its board clamped |
| `?table=90 [120 [118 122]]` | One metronome on the table, one on a board, and two on a board above that |
| `?experiment=tower&start=7` | The tower, with 7 as its trials' Start number |

## What is proved, and what is only tested

No proof says what's drawn, when a sound is played, or that the page never stops with an error. No
rule rests on a check at run time. Where the compiler checks who may do something, that's written in
`app.stet` or `package.stet`, and it covers code that's added later. Paths are under site/src.

**Every tick heard matches exactly one kick.** It's proved that each step of 2 ms gives a free arm
one kick or none, and reports just that kick. Only a cocked escapement kicks, a held arm gets no
kick, and nothing but a step changes an arm's speed (`rules/arm.stet`). The speaker is sent every
kick, once and in order, and nothing else (`sound/playback.stet`, `lab.stet`). It hands each just
once to the function that makes the sound (`sound/web_speaker.stet`), and it's asked to wake before
a knock or a drag in the picture. Nothing else may step an arm, play a tick, replace the speaker or
use Web Audio, though other code could swap an arm for a new one. The sound itself and its timing
are only tested, by scripts that record the built page in Chromium, with a stand-in for the sound
card and for the browser's permission. It's also only tested that each frame runs the drawn world
just once.

**Two metronomes share a color only after staying close.** This is proved for every pair with the
same color, by the very ticks that the speaker was sent (`rules/camps.stet`, `rules/timing.stet`). A
page that gave no colors would pass that proof. So it's only tested that colors are given, kept and
drawn, and that a new metronome doesn't inherit one.

**Holding a board still stops all influence through it.** It's proved that pieces that touch the
rest only through held boards move in exactly the same way, whatever the rest do, and that a knock
makes no difference to a held board or to what it carries (`rules/isolation.stet`). A board that's
clamped, carried, or caught and not dragged doesn't roll. Nothing moves a board but a step, or the
beginning of a trial (`rules/board.stet`). A press on a plank holds it, a tap on its button turns
its clamp on or off, and a gesture ends no hold but its own (`rules/gesture.stet`). Clamps and hands
stay on as pieces are added, moved or removed, and through Scatter, Stop all, Pause, a trial's
beginning and the passing of time. Undo's restoring of an arrangement leaves each hand on its board.
Only a gesture's end may let go of a held arm or board, and only a tap, Undo or reading a table may
change a clamp. It's only tested that each pointer and key makes and ends the right gesture, that
carrying lasts, that no other code swaps a held board for another, and that influence does pass
through a free board.

**A knock changes no arrangement.** It's proved to change no weight, hold or place, and to give the
same speed to each free board on the table, and to nothing else (`rules/rig.stet`). A free board
passes on just the knocks that reach it, and no board ever rolls past its stop (`rules/board.stet`).
It's only tested that the stop keeps each board on its cans and in the picture, and that Stop all
silences whatever a knock began.

**Trying an experiment never costs you your table.** It's proved that a table that Back or Forward
opens keeps no piece or tick of the last (`bench.stet`), and only `sharing.step_to` may set up an
experiment or add to the browser's history. That you get your table back is only tested, with random
edits against a model of the history.

**Every row is the result of a trial that nothing disturbed.** It's proved that a running trial's
arms and boards are exactly what its table and start lead to, whatever the frames were. Only a
running trial gives a result, and it gives just one, with the table and start that it began with
(`lab.stet`). Adding a row keeps the nineteen newest, and deleting one keeps the others
(`rules/notebook.stet`). Only the function that runs a frame may add one. A page that interrupted
every trial would pass those proofs. So it's only tested that the right things interrupt, and that
rows are drawn and stored rightly.

**The same table and start give the same trial.** It's proved that a trial begins with no tick on
record and every board at rest in its middle, and is judged once at each tenth of a second. The
judge only says "In step" when every pair has earned a shared color, and gives up at 120 seconds and
no sooner (`rules/trial.stet`). That the result you read is the judge's, is right and repeats is
only tested, against a plain model and on random tables.

**A plain "In step" is said only of metronomes that can all feel each other.** It's proved that no
held board, nor the table, fences off metronomes that count as joined (`rules/joins.stet`). That the
page says the right words is only tested, against the physics on 200 random tables.

No other rule below is proved. Tests also see that a metronome on the table ticks at its marked
tempo, and that each experiment does what its hint says from several random starts. About one start
in 25 of the first takes longer than half a minute.

## The rules

### Arms and weights

- Tap an arm to flick it, or drag it sideways and let go. An arm in your fingers stays there through
  a Scatter, a Stop or a flick.
- Drag an arm up or down to slide its weight, which sets out from where it stands once a finger has
  gone 8 pixels, or the mouse 4. A still finger isn't a drag, even if the picture is rescaled.
- However a slide ends, even by an interrupted touch or by leaving the window, the weight that's
  shown is kept.
- A stopped metronome can be woken by its board, so **Stop all** catches the boards too, and eases
  back any that a knock has thrown far out. Nothing ticks after it.

### Building and Undo

- Drag a number or a letter to carry its metronome or board, even onto another board. Tap one for
  controls that also work from the keyboard. You can have twelve metronomes and five boards.
- **Undo** takes back a change to the arrangement, the weights or the clamps, and doesn't turn back
  time. It brings a removed metronome back ticking, and scatters a table that it brings back from
  under an experiment. Neither keeps a color.
- A dragged slide is one step, unless another change to the table, a new selection or the end of
  another slide comes in the middle of it.
- An experiment keeps its light and its hint while the table has as many metronomes and boards as it
  does. Otherwise the hint reads "Your own table. See who falls into step."

### Holds

Nothing passes through a held board, and it stays held until its holder lets go. Every hold ends if
its piece is removed, or if an experiment, Run again, Back or Forward replaces the table.

- **Hold** clamps a board until you press it again, or undo the clamping.
- A finger or the mouse holds a board that it presses, and rolls it by dragging. That ends when it
  lifts or is interrupted, at Escape, or on leaving the window. A board with several fingers on it
  is held until the last has gone, and only the first rolls it.
- A board is held while it's carried by its letter, which Undo or Remove cuts short. A finger that
  only rests on a letter holds nothing.
- Tab to an arm or a board, and keep ← or → down to pull it aside. The key keeps it whatever else is
  pressed, until the key comes up, or you press Tab, Escape or `?`, or leave the window. Its repeats
  move nothing else. Each key has its own hold. If both are on one piece, the later pulls it its
  way, and it's held until both are up.
- A browser's own menus hide a key's coming up. So during a key's hold a right click opens no menu,
  and the Voice and Stands on menus are drawn in the page, and close when the hold ends.

### Knocks

- **Knock**, or `K`, jolts the boards to the right, and they roll back by themselves. One is enough
  to start Falling into step from rest. A key that's kept down knocks once, and one finger can knock
  while another holds.
- A knock enters at each board on the table, and climbs its stack as far as a held board. It adds
  the same speed to each board that it reaches, whatever that carries, and two in one frame count as
  two.
- A board rolls no further than its stop, which is about a quarter of a metronome's width from its
  middle. One that's already there still passes the knock on.
- Arms feel it only through their boards. So it doesn't reach one on the table, one in your fingers,
  or one that a flick, Scatter or Stop hasn't yet let go.
- It makes no sound of its own, and it ends a pause. It's no change to the table or the selection.

### The address, Back and Forward

- The address keeps the table, its experiment and any start but 1. A finished change is written at
  once, and a run of them every 0.4 seconds, so a reload, Back or Forward can miss that much.
- A link opens at rest, with its pieces named afresh from left to right, and with nothing to undo.
  If it names no experiment, it goes by the first. If its table can't be read it opens the
  experiment's, and if its start is bad it uses 1. The page says so for both.
- Choosing an experiment or Run again is a step in the browser's history, unless the table already
  has exactly that arrangement, weights and clamps. Nothing else is a step, not even Undo.
- **Back** returns your table, its hint and its start exactly as they stood, however recent your
  last change, and even after a reload. **Forward** goes the other way. Either opens its table as a
  link does, and ends any drag, selection or pause, but keeps the speed, the voice and Mute.

### Colors

- Two metronomes share a color after eight whole swings together. Each of either one's last nine
  ticks must have had a tick from the other within 40 ms, with both arms going the same way, though
  the newest may still be waiting out its 40 ms. Being close to the same third one isn't enough.
- These times are on the table's clock, and ticks count while the page is muted.
- A color, like the Camps panel's "All in step", means only that metronomes have kept time.
  Strangers can share one by luck, those that are cut off keep theirs until they drift apart, and
  stopped arms keep theirs for up to 1.3 seconds.

### Trials

- **Start** fixes a trial's luck. With an arm's place from left to right, it sets how far through
  its cycle that arm waits. It's a whole number from 1 to 9999, and the dice draw a different one.
  The page refuses a bad entry, and says so. Changing it is no step for Undo, and experiments and
  Undo keep it.
- **Run trial**, or `R`, ends any pause, puts every arm and board at rest in its middle, clears the
  colors and the roll of ticks, and lets the arms go. Clamps stay on, and pieces keep their names. A
  running trial begins again. It's refused, with the reason, if there are fewer than two metronomes,
  or while a pointer or an arrow key is down on a piece, or a pointer is on the Weight slider.
- In one browser, the same table and start give the same ticks and result, whatever the speed, the
  frame rate, the pieces' names or the knocks before. Another browser may round differently.
- The clock is the table's. Once all have shared one color for five seconds running, the result is
  "In step at" the tenth of a second when those began. If they aren't over by 120 seconds, it's "Not
  in step", with the sizes of the camps then. It stays until the next trial, and the arms tick on.
- It's "In step by luck" unless, on the table that the trial had, every metronome is joined to every
  other through unclamped boards alone. The table itself joins nothing.
- Whatever disturbs an arm or a board, or changes the table, ends a trial as "Interrupted", with no
  result, even in a pause. That includes Scatter, Stop all, Knock, Undo, experiments, Back and
  Forward. Selecting, Pause, a hidden tab, the speed, the voice, Mute and the Start number don't,
  and nor does an Undo with nothing to take back, or a knock that no board takes.

### The notebook

- It keeps the last twenty results, newest first, and you can delete any. A row draws each board as
  a box round what stands on it, with a lock for a clamp. Where a row differs from the next older
  one only in weights, clamps or start, those are marked.
- The longest time has a full bar, and the rest are in proportion. A time by luck has no bar, and
  doesn't count as the longest.
- The browser keeps it for all its tabs, and it's no part of a link. If the browser won't, the page
  says so, and it lasts until a reload.
- **Run again** brings back a row's table, hint and start, scrolls the picture into sight, and runs
  the trial. Undo treats it as it does an experiment. If it's refused, nothing changes.

### Sound and time

- Each tick is heard in the chosen voice and from its metronome's side, and twelve at once don't
  clip. A hidden tab is paused. No tick is played or saved up in a pause, while the page is muted,
  or while the browser forbids sound, as a touch screen's does until the first finger has lifted.
  Sound comes back with the next kick.
- At any steady rate from 12 to 144 frames a second, each gap that you hear is within 10 ms of the
  gap between its kicks. To manage that, the sound lags by the slowest frame of the last ten
  seconds, and 24 ms more. Frames count from the first tick that's played.
- A sudden slow frame may cost one stumble, even if it has no tick. Others like it in the next ten
  seconds cost none, and each starts those seconds again, but one that's 20 ms slower still may cost
  another. After that, the sound catches up by 5 ms in each of the table's seconds.
- No frame counts for more than 120 ms, so each longer one is heard. A gap of over a second is a
  pause, and leaves the sound as prompt as it was.

### Layout

- At 1280 by 800 and on a phone, all six possible rows of camps show whole, and the picture keeps
  its size as they come and go.
- At 1280 by 800, the trial's controls and three rows of the notebook are beside the picture, even
  with twelve metronomes on five boards.
- At 390 by 844, all seven experiments, Knock, Run trial and the clock are in sight, and the
  notebook comes last. Each board has a Hold button just below the picture, which is at least 24
  pixels each way and covers no piece.

## Limits

- A swipe to scroll that begins on the Weight slider sets the weight, and interrupts a trial.
- Undo keeps 100 steps, and each beat of a slide by the keyboard is one.
- The picture's Hold buttons shrink with the table, to 18 pixels high for The crowd at 1280 by 800.
- Knock and the phone's Hold buttons ignore a near miss.
- Letter shortcuts don't work while a menu has the focus.
- A deleted row can't be brought back.
- If two tabs save within a few milliseconds of each other, the browser can lose one's row.
- In a browser that can't draw a menu in the page, an arrow key that comes up under one may hold on
  until it's pressed again.

## The code

In site/src, rules/ has the physics, the camps, the layout and the gestures, with no vars or views.
sound/ makes and schedules the ticks, and views/ draws. The files beside them hold the page's state:

- bench.stet has the table and Undo, and says at its top when a change is finished.
- lab.stet keeps a world together with its trial, and trials.stet keeps the notebook.
- hands.stet has the gestures under way, which come from pointers.stet and arrow_keys.stet.
  weight_slider.stet is the slider, and sharing.stet writes the address.

Tests stand beside what they test, and share helpers.tests, aiming.tests and rules/fixtures.tests.
The scripts in test/ try the built page in Chromium. slow/beat.sh, which the gate doesn't run,
listens to it at more frame rates. saved/ records the notebook's stored form.

The page uses Stet's look, icons, dialog, toasts, tooltips, shortcuts, undo and data table. It
leaves out:

- widgets/tabs, because choosing an experiment replaces the table. An arrow key shouldn't do that,
  and choosing the same one again should.
- The data table's sorting, search and paging, because each row is compared with the one below it.
- extra/sortable, because it orders rows, and these pieces are nested shapes in a moving picture.
- extra/gestures and extra/zoomable, because they merge fingers into one pan or zoom, and here each
  finger holds its own piece.
