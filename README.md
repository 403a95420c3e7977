# Metronomes on a Board

Clockwork metronomes stand on boards that roll on cans. Start them, and hear their scattered ticks
gather into step. Nothing tells them to agree: each arm is a pendulum with an escapement, and its
recoil rolls the board under the others. The page synthesizes every tick, and colors the camps that
are keeping time.

It's written in Stet, whose pages are experimental. This one has only been tried in Chromium.

    stet run --watch    # serves it, and prints its address
    stet prove --thorough
    stet test --thorough --scripts

## Using it

Press **Start them**, or choose one of the seven experiments along the top.

- Tap an arm to flick it, or drag it sideways and let go. Drag up or down to slide its weight,
  which sets out from where it stands once a finger has gone 8 pixels, or the mouse 4.
- Press a board to hold it, and drag to roll it. **Hold** clamps it until you let it go. On a narrow
  screen, each board has a larger Hold button just below the picture.
- Drag a number or a letter to carry its metronome or board, even onto another board. Tap one for
  controls that also work from the keyboard.
- Without a mouse, tab to an arm or a board, and keep ← or → down to pull it aside. The key keeps it
  whatever the mouse or a finger presses meanwhile, and its repeats move nothing else.
- You can have up to twelve metronomes and five boards. **Undo** takes back a change to the
  arrangement, the weights or the clamps, and doesn't turn back time. It brings a removed metronome
  back ticking. A table that it brings back from under an experiment is scattered afresh.
- However a slide of a weight ends, even by an interrupted touch or by leaving the window, the weight
  that's shown is kept, and goes in the address. A dragged slide is one step for Undo, unless another
  change to the table, a new selection or the end of another slide comes in the middle of it.
- Sliding weights, moving pieces and holding boards keep an experiment's hint. While the table has a
  different number of metronomes, or of boards, from its experiment, no experiment is lit, and the
  hint reads "Your own table. See who falls into step." A link that names none goes by the first.
- The address keeps the arrangement, so you can reload it or send it to a friend. A finished change
  is written at once, and a run of them every 0.4 seconds. It opens at rest, with its pieces named
  afresh from left to right, and with nothing to undo.
- Choosing an experiment is a step in the browser's history, unless the table already has exactly
  its arrangement, weights and clamps. So is a trial's Run again, and nothing else is, not even Undo.
  **Back** returns your table, its hint and its start as they stood, even after a reload, and
  **Forward** goes the other way. Either opens its table as a link does, which ends any drag,
  selection or pause. The speed, the voice and Mute stay as they are.
- Press `?` for the keys, for why it works, and for how to time it.

A stopped metronome can be woken by the board under it, so **Stop all** catches the boards too. An
arm in your fingers stays there through a Scatter, a Stop or a flick. A hidden tab is paused.

## Knocking

**Knock**, or `K`, jolts the boards to the right, and they roll back by themselves. One is enough to
start Falling into step from rest. A key that's kept down knocks once.

- A knock enters at each board that stands on the table, and climbs its stack. Every knock adds the
  same speed to each board that it reaches, whatever that board carries, and two in one frame count
  as two. However often you knock, a board rolls no further than its stop. One that's already there
  still passes the jolt on.
- **A held board stops a knock,** as it stops everything else. It stays still, and so does all that
  stands on it, while the boards below it are jolted. That goes for a clamp, a finger and a board
  that's being carried. On a touch screen, one finger can hold while another knocks.
- Arms feel it only through their boards, so a metronome on the table carries on as it was. So does
  an arm that's in your fingers, or that a flick, Scatter or Stop hasn't yet let go.
- It makes no sound of its own, and it ends a pause. It's no step for Undo or Back, and leaves the
  arrangement, the weights, the address, the hint and the selection alone.
- It interrupts a running trial, unless it moves nothing, because there are no boards or each one on
  the table is held.
- **Stop all** stops everything at any moment after a knock. It eases back a board that has been
  thrown far out, which would otherwise spring back and start a slow arm. A new trial keeps nothing
  of a knock.

## Trials

A trial times how long a table takes to agree, with the luck held fixed. Run one, change one thing,
and run another.

- **Start** is a whole number from 1 to 9999, and the dice draw a different one. With an arm's place
  from left to right, it fixes how far through its cycle that arm waits. A bad entry leaves it as it
  was, and a link with a bad one opens with 1. The page says so for both. The address carries it,
  unless it's 1. Changing it is no step for Undo or Back. Experiments and Undo keep it, and Back and
  Forward return it with their table.
- **Run trial**, or `R`, ends any pause, puts every arm and board at rest in its middle, clears the
  colors and the roll, and lets the arms go. Clamps stay on, and pieces keep their names. A running
  trial begins again. It's refused, with the reason, if there are fewer than two metronomes, or
  while a finger, the mouse or an arrow key is down on a piece, or a pointer is on the Weight slider.
- **The clock** is the table's, and the trial is judged at each tenth of a second. Once all have
  shared one color for five seconds running, it's "In step at" the time when those seconds began.
  If they aren't over by 120 seconds, it's "Not in step", with the sizes of the camps at that moment.
  The result stays in the clock's place until the next trial, and the metronomes tick on.
- It's **In step by luck** unless every metronome is joined to every other through unclamped boards
  alone. The table joins nothing. That goes by the table that the trial had, so older rows say it too.
- Whatever disturbs an arm or a board, or changes the table, ends a running trial as **Interrupted**,
  with no result, even in a pause. That includes Scatter, Stop all, Undo, experiments, Back and
  Forward. Selecting, Pause, a hidden tab, the speed, the voice, Mute and the Start number don't,
  and nor does an Undo with nothing to take back.
- **The notebook** keeps the last twenty results, newest first, and you can delete any. A row draws
  each board as a box round what stands on it, with a lock for a clamp. The longest time in the
  notebook has a full bar, and the rest are in proportion. A time by luck has no bar, and doesn't
  count as the longest. Where a row differs from the next older one only in weights, clamps or start,
  those are marked. The browser keeps it, for all its tabs, and it's no part of a link. If the
  browser won't, the page says so, and it lasts until a reload.
- **Run again** brings back a row's table, hint and start, and runs the trial. For Undo and Back,
  it's like choosing an experiment. It scrolls the picture into sight. If it's refused, nothing
  changes.

## Limits

- A swipe to scroll that begins on the Weight slider sets the weight, and interrupts a trial.
- Undo keeps 100 steps, and each beat of a slide by the keyboard is one.
- The picture's Hold buttons shrink with the table, to 18 pixels high for The crowd at 1280 by 800.
- Knock and the phone's Hold buttons ignore a near miss.
- Letter shortcuts don't work while a menu has the focus.
- A deleted row can't be brought back.

## The rules

Each heading is a rule, and under it is which part is proved and which is only tested. No proof says
what's drawn or when a sound is played, or that the page never stops with an error. Where the
compiler checks who may do something, that's written in `app.stet` or `package.stet`, and covers code
that's added later. No rule here rests on a check at run time.

### Every tick heard matches exactly one kick

**Proved.** Time passes in steps of 2 ms. A step gives a free arm one kick or none, and reports just
the kick that it gave. Only a cocked escapement kicks, and never while its arm is held. Nothing but a
step changes an arm's speed, and a held arm stays held until a gesture ends (`rules/arm.stet`).

The speaker is sent every kick, once and in order, and nothing else (`sound/playback.stet`), during
a trial too (`lab.stet`). It hands each one just once to `strike`, the function that makes the sound
(`sound/web_speaker.stet`). It's asked to wake before any drag in the picture begins (`hands.stet`).
The compiler checks that nothing else steps an arm, plays or strikes a tick, or replaces the speaker,
and that no other file uses Web Audio. Other code could still swap an arm for a new one, as a trial
does when it begins.

**Only tested.** The proof stops at `strike`. Past it, `test/listen.mjs` renders the built page's
sound to memory in Chromium. It hears one stroke for each kick, on time, in the chosen voice and
from the right side, and twelve at once don't clip. While the page is muted, or the browser forbids
sound, kicks go unheard and aren't saved up, and sound only comes back with the next kick. That test
stands in for the sound card's clock and for the browser's permission, and no test uses a real
loudspeaker. A touch screen's browser forbids sound until the first finger has lifted.

It's also only tested that each frame runs the world that's drawn, just once, at 12 to 144 frames a
second and at every speed, that a flick wakes the speaker, and that a pause or a hidden tab neither
plays ticks nor saves them up.

### Ticks keep their spacing

At any steady rate from 12 to 144 frames a second, each gap that you hear is within 10 ms of the gap
between its kicks. To manage that, the sound lags by the slowest frame of the last ten seconds, and
24 ms more. That's about 40 ms at 60 frames a second, and 110 at 12, besides the sound card's own.

- A sudden slow frame may cost one stumble, even if it has no tick. Others like it in the next ten
  seconds cost none, and each starts those ten seconds again. One that's 20 ms slower still may cost
  another. Frames count from the first tick that's played.
- After that, the sound catches up with the picture by 5 ms in each of the table's seconds. So it's
  prompt again about 23 seconds after a frame of 80 ms, at 1×.
- That covers frames of up to 120 ms. The table itself stands still for the rest of a longer one, so
  each of those is heard. A gap of over a second is a pause, and leaves the sound as prompt as it was.

**Only tested.** The schedule is tested with drawn frame rates, tempos and runs of slow frames, at
every speed, on sound cards whose clocks move up to 12 ms at a time. `test/beat.mjs` listens to the
built page for a minute at 12 and at 20 frames a second, and with a slow frame every five seconds.
`slow/beat.sh`, which the gate doesn't run, adds 60 and 144.

### Two metronomes share a color only after staying close for several swings

Here that means eight whole swings. Each of either one's last nine ticks had a tick from the other
within 40 ms, with both arms going the same way. The newest may still be waiting out its 40 ms. So
arms that tick together but swing opposite ways don't share a color. These times are on the table's
clock, so at ¼× they sound four times as long. Ticks count while the page is muted too.

A color means only that metronomes have kept time, and not that they're coupled. Strangers can share
one by luck, and stopped arms keep theirs for up to 1.3 seconds.

**Proved.** That holds for every pair with the same color, by the very ticks that were sent to the
speaker, and both have ticked in the last 1.3 seconds. Being close to the same third metronome isn't
enough (`rules/camps.stet`). The camps are given just what the speaker is (`sound/playback.stet`),
and their record of a metronome is its latest ticks, with none added, moved, repeated or skipped
(`rules/timing.stet`). The compiler checks that nothing else gives them a tick.

**Only tested.** A page that never gave out a color would pass those proofs. So it's tested that the
record keeps enough ticks, that metronomes that keep time do get a color, that a camp keeps its
color, and that the picture and the roll of ticks show those colors. The proofs know a metronome by
its number, so it's also only tested that a new metronome, or a table that comes back by Undo,
doesn't inherit a color.

### Holding a board still stops all influence through it

A board stays held until its holder lets go. A clamp comes off by its button, or by an Undo of the
clamping. A finger's hold ends when it lifts or the touch is interrupted, at Escape, or on leaving
the window. A board with several fingers on it is held until the last has gone, and only the first
rolls it. Both kinds of hold go with their board, if it's removed, or if an experiment, Run again,
Back or Forward replaces the table. A board is also held while it's carried by its letter, which
Undo or Remove cuts short. A finger that only rests on a letter holds nothing, so selecting a board
doesn't disturb it.

An arrow key's hold, of a board or an arm, ends when the key comes up, at Tab, Escape or `?`, on
leaving the window, or as a finger's does when the piece goes. Each of the two keys has its own hold.
If both are on one piece, the later pulls it its way, and it's held until both are up. A browser's
own menus hide a key's coming up from the page. So during such a hold a right click opens no menu,
and the Voice and Stands on menus are drawn in the page, and close when it ends. In a browser that
can't draw them so, a key that comes up under one may hold on until it's pressed again.

**Proved.** Pieces that touch the rest only through held boards move in exactly the same way,
however the rest are tuned and moving, and for any length of time (`rules/isolation.stet`). That
covers neighbors on a held board, and the boards above and below it. A knock makes no difference to
a held board, or to anything that's stacked on it. The compiler checks that a knock only enters by
way of the table.

A board that's clamped or carried doesn't roll, nor does one that a hand has caught and not dragged,
and nothing but a step moves a board (`rules/board.stet`). The exception is the beginning of a
trial, which puts even a clamped board in its middle, and keeps its clamp on (`lab.stet`).

The rest is proved of clamps and of fingers on planks, and not of carrying. A press on a plank holds
that board, and a tap on its button turns its clamp on or off. No gesture ends any hold but that of
its own handle (`rules/gesture.stet`). Adding, moving or removing a piece lets go of no board that
remains (`rules/arrange.stet`). Nor does scattering the arms or the passing of time, and Undo's
restoring of an arrangement leaves each hand on its board (`rules/world.stet`). The Stop all and
Pause commands keep every hold (`bench.stet`). The compiler checks that a board is let go only by a
gesture's end, and unclamped only by a tap, by Undo or by reading a table.

**Only tested.** A pointer or a key makes the right press or tap, each finger ends only its own
gesture, a board waits for its last finger, and Undo goes back to the right arrangement. Other code
could still swap a held board for another, so a test holds a board through fourteen kinds of
meddling. Another gives Scatter, Stop all, Knock or Pause as the very first thing after the finger
lands. A key's hold is tested against each kind of control, and each of its endings with the focus in
three places. A still finger doesn't count as a drag, even when the picture is rescaled, and
influence does pass through a board that isn't held. Metronomes that are cut off keep their color
until they've drifted apart.

### A knock changes no arrangement, and throws no board off its cans

**Proved.** A knock changes no weight, no hold and no piece's place in the arrangement. It hands the
same jolt to each free board on the table, and to nothing else (`rules/rig.stet`). A free board passes
on just the jolts that reached it, and a held one passes on none. However often you knock, no board
rolls past its stop (`rules/board.stet`), which is about a quarter of a metronome's width from its
middle (`rules/layout.stet`). The Knock command asks the speaker to wake (`bench.stet`).

**Only tested.** That the stop is near enough to keep each board on its cans, and every piece in the
picture, is tested by forty knocks on The crowd. The button and the key give just one knock, and
leave the weights, Undo, Back, the address, the hint and the selection alone. The jolt really moves
each board that it reaches, starts the five, and gives the same ticks on the table's clock at any
speed and frame rate. Nothing ticks after Stop all, whatever knocks and clamps came before it.
`test/listen.mjs` hears nothing of a knock but the ticks that follow.

### Trying an experiment never costs you your table

Back returns it exactly, however recent your last change. A table that's reached by Back or Forward
takes no tick, color or finger's hold from the one that it replaces. A reload, Back or Forward in
the middle of a run of changes can miss the last 0.4 seconds of them.

**Proved.** A table that Back or Forward opens keeps no piece and no tick of the one that it replaces
(`bench.stet`). The compiler checks that just one function, `sharing.step_to`, sets up an experiment
or adds a step to the browser's history.

**Only tested.** That you get your table back is only tested: an experiment writes the old table to
the address first, and Back and Forward end each gesture and open what the address says. One test
follows random edits, experiments, reloads, Backs and Forwards with a model of the history. Others
see that the address is never half a second behind, however a slide ends, and that a repeating key
doesn't flood it.

### Every row is the result of a trial that nothing disturbed

**Proved.** For as long as a trial is running, its arms and boards are exactly what its table and
start lead to in the time on the table's clock, with nothing else done to them. That's a rule of the
type that holds the world, so it covers code that's added later. Only a trial that's still running
gives a result, and it gives just one, with the table and the start that it began with (`lab.stet`).
Adding a row keeps the nineteen newest before it, and deleting one keeps the others
(`rules/notebook.stet`). The compiler checks that only the function that runs a frame adds a row.

**Only tested.** A page that interrupted every trial would pass those proofs. So it's tested that
selecting, pausing and the like leave a trial's ticks as they were, that each kind of meddling says
"Interrupted", and that no trial begins under a finger. It's also only tested that a result is copied
into its row and drawn rightly, with its marks and its bar, and that the notebook outlasts a reload,
works when storage is full, and is shared by two tabs. If two tabs save within a few milliseconds of
each other, the browser can lose one's row.

### A plain "In step" is said only of metronomes that can all feel each other

That's a trial's result. The Camps panel's "All in step" only describes the colors at that moment.

**Proved.** Of metronomes that count as joined, none is fenced off from another by held boards or by
the table, in the sense of the proof that such a fence stops all influence (`rules/joins.stet`).

**Only tested.** A page that always said "by luck" would pass that proof. So on 200 random tables,
it's tested that a row has the plain words and a bar just if a push on any arm really reaches all the
others. It's also only tested that the clock and the row go by the trial's own table.

### The same table and start give the same trial

That's in one browser, since another may round its sines differently.

**Proved.** A trial begins with no tick on record, and every board at rest in its middle. From then
on its motion goes by the number of steps alone, whatever the frames were, and it's judged once for
each tenth of a second, and never runs past 120 seconds (`lab.stet`). The judge only says "In step"
at a moment when every pair has earned a shared color, and never says "Not in step" before 120
seconds (`rules/trial.stet`).

**Only tested.** No proof covers the result that you read: that it's the judge's, that its time or
its camps are right, or that it repeats. The five seconds are tested at their edges, and against a
plain model. The arms begin at rest, nothing is left of an earlier knock, and each arm's wait goes
only by the start and its place. Names and the order of building play no part: tables that are built
at random give the same ticks and result as their links do. So do frames of any length. Where a
metronome could join either of two camps, a trial settles that by its own order, so the camps' sizes
repeat too.

### The rest

The physics is a toy, with heavier weights than real metronomes have, so that they agree in about 20
seconds. It's tested that a metronome on the table ticks at its marked tempo, and that each
experiment does what its hint says from several random starts. About one start in 25 of the first
takes longer than half a minute. Gestures, Stop all, Undo, links, hints and the panels' figures are
tested too.

So is the layout. At 1280 by 800 and on a phone, all six possible rows of camps show whole, and the
picture keeps its size as they come and go. At 390 by 844, all seven experiments are in sight, and
each board has a Hold button that's at least 24 pixels each way and covers no piece. The trial's
controls and three rows of the notebook are beside the picture at 1280 by 800, even with twelve
metronomes on five boards. At 390 by 844, Knock, Run trial and the clock are in sight below it, and
the notebook comes last on the page.

## The code

In site/src, rules/ has the physics, the camps, the layout and the gestures, with no vars or views.
sound/ makes and schedules the ticks, and views/ draws. lab.stet keeps a world together with its
trial, and the files beside it hold the page's state. saved/ records the notebook's stored form.
test/ has the scripts that listen to the built page and come Back to it from another. They need node
and Chromium on the PATH, as does the one in slow/.

The page uses Stet's look, icons, dialog, toasts, tooltips, shortcuts, undo and data table. It
leaves out:

- widgets/tabs, because choosing an experiment replaces the table. An arrow key shouldn't do that,
  and choosing the same one again should.
- The data table's sorting, search and paging, because each row is compared with the one below it.
- extra/sortable, because it orders rows, and these pieces are nested shapes in a moving picture.
- extra/gestures and extra/zoomable, because they merge fingers into one pan or zoom, and here each
  finger holds its own piece.
