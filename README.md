# The Tingling Nerve Drum

This is a web page for making beats by poking a cartoon body. When you tap a finger or a toe, a
pulse runs along the nerves, and each junction that it passes makes a drum sound. You can record
your taps, draw new nerves, and send the result to a friend in a link. The page makes all of its own
sound, and needs no server of its own.

## Your first beat

The page is written in Stet, whose pages are experimental, and it has only been tried in Chromium.
To start it, run this command in the project's folder, and open http://127.0.0.1:8080.

    stet run --watch

It opens on a body called Twinge, whose fingers and toes each wear a letter. Turn up your sound, and
press these keys in order.

1. Press **F** to stub the left big toe. You hear a quick slap and then a slow throb. After three
   seconds, the count under the chart says "11 hits".
2. Press **8** to record. The Habit panel says "Waiting for a tap".
3. Press **F** again. The panel says "Recording", and its grid gets a row called "Left big toe",
   with a tap in slot 1.
4. Press **8** again. The panel says "Repeating", and the toe now plays about every four seconds.
5. Press **H**. Its pulse goes round and round the belly, and keeps the beat. The line under the
   body begins "A pulse is circling!"
6. Press **0** to hush it all. The panel says "Stopped", and **9** plays your toe again.

From there, the "Try this" tab has eight short lessons, and the Keys tab lists the other keys.
Jitterbug, Butterflies and Crossfire play grooves of their own, and Blank has no nerves yet.

## The rules

### Pulses

- Time goes in ticks, and a tick is a sixteenth note. A nerve is a row of stretches, each drawn as a
  dash, and a pulse crosses one stretch in each tick.
- A stretch or a junction that has fired rests, and drops the pulses that come meanwhile. A junction
  fires when enough pulses arrive within its window, and it sounds once when it does.
- Pulses that meet head-on in a two-way nerve both vanish. Those that meet at a junction count
  toward its firing, and neither goes down the nerve that the other is leaving.
- A ring of nerves keeps a pulse circling until a well-timed tap cancels it, by a pinch or by
  sending a pulse the wrong way round, as Twinge's right little toe does. The page and its lessons
  call a pulse circling if, left alone, there would still be one in 128 ticks, so a very long chain
  counts too.

### Playing

- A tap is one pulse that arrives at a junction on the next tick, which comes at once if the body is
  still. Tap with a pointer, a letter, Enter or **Tap it**. Hold for a roll, and slide to strum. The
  keyboard rolls only on fingers and toes.
- Tapping a nerve pinches one stretch, which then rests for four ticks. **Pinch it** pinches the
  middle one. A near miss taps a finger or a toe, unless it's on the middle of a nerve that's too
  close to those to be tapped otherwise.
- **Pause** and **Step** go one tick at a time. The music also waits while its tab is hidden.
- **Hush**, **Show me** and choosing a body are a new start, which stops everything and ends every
  rest. Choosing a body, even the one that's there, then starts its twitches and its habit together
  on slot 1, though an empty habit stays stopped. A reload or a link opens a body stopped.

### Sound

- A body is still when its clock has stopped: in a pause, after Hush, or eight ticks after its last
  pulse and rest.
- A still body and its taps wait up to 2 seconds for a speaker that's waking, counted from when the
  wait began. Then it plays on, and doesn't wait again until the speaker has been awake. It doesn't
  wait while muted, for Step, or for a speaker that falls asleep in mid-play.
- Unless it's muted, the page says that it has no sound from the first tick that a sleeping or
  absent speaker misses, until that wakes. Missed sounds are never played late. A speaker that falls
  asleep cuts off what's ringing, and loses any sound from the last 40 milliseconds.

### Drawing and tuning

- In **Draw**, drag from one junction to another, or click one and then the other. An empty place
  gets a new junction, which stays even if the drag that began there is given up. On the keyboard,
  Enter picks each end, and N makes a new junction.
- A drag draws from where you pressed, whatever was picked before. With a start picked, a press
  counts as the second click until it has gone over 10 pixels and left the junction that it was on.
- In **Tune**, pick a junction to set its name, sound, threshold, window, rest or twitch, or a nerve
  to set its speed, rest or direction. Drag to move or bend it, or press Shift and an arrow.
- A body has at most 160 junctions and 160 nerves, and can't lose a finger, a toe or its brain.
- Tuning never moves a pulse or makes one. **Takes** adds rested stretches at a nerve's end, or cuts
  them off there. **Rests for** applies from each stretch's next firing, and **Reverse** leaves each
  rest where it is in the picture. Changing a junction's Needs, Within or Rests for makes it forget
  the pulses that it held.
- A pulse that an edit leaves no place for is dropped, and the next tick shows and counts it. That's
  one whose stretch is cut off or removed, or one that now runs against a one-way nerve. So an edit
  may end a loop.
- A junction is known by its number and the name that it began with. Through a rename, it keeps its
  pulses, rest, roll and taps. One that takes another's place, or is removed and brought back, is
  new whatever it's called, and so are its nerves: they inherit none of those. That goes for Reset,
  Undo, Redo, a gift and another tab alike, and for a stretch that's cut off and brought back.

### Names

- Any junction but a finger, a toe or the brain has a Name field in Tune. Enter takes the name, and
  so does leaving the field or the tab. Escape puts back what was there. The focus stays in the
  field after either key.
- Typing a name never drums or runs one of the page's keys, and Ctrl+Z there undoes only typing.
- Spaces at either end are dropped, and each other run of spaces, tabs or line breaks becomes one
  plain space. The name must then have 1 to 20 Unicode code points, once accents are joined to their
  letters (NFC). So é, ж, 鼓 and 🥁 are one each, and a flag is two.
- Neither renaming nor drawing gives two junctions names that look the same, and a name can't look
  empty. That ignores how spaces are typed, and characters that show nothing, which are Unicode's
  default ignorable and control characters and U+2800. Those still stay in the name, and count
  toward its 20. Capitals differ, and so do a Latin and a Cyrillic "a". A drawn junction whose
  number is taken gets the next that's free. Saved bodies and links open with whatever names they
  have.
- A name that's refused or unchanged is no edit. A refusal's reason is beside the field, or in a
  toast if you've left that.
- A new name shows everywhere but in the lessons' words. A long one wraps to fit a phone, and
  scrolls in its field.

### The habit and the twitches

Each body has a habit, which is a loop of taps with one slot for each tick. A junction that twitches
taps itself every so many ticks, while Twitching is on. Both kinds of tap are ordinary pulses.

- **Repeat** (9) plays the habit from the next tick, and keeps the clock going. Switching it off
  ends recording too, and pulses on their way carry on. Hush and Show me stop it, and keep its taps.
- **Record** (8) switches Repeat on, but an empty, stopped habit waits for your first tap or for
  Repeat. Each pass adds the taps, strums and rolls that you make while Record is on, but no pinches
  or twitches. With Record off again, a habit that has started goes on repeating.
- A slot holds a junction once. A remembered tap first repeats one whole pass later, and a live tap
  on an older one is a second pulse.
- A tap that's made less than two thirds of a tick behind a tick, or just before one but too late
  for it, is remembered in that tick's slot, and its roll moves with it. It's still heard on the
  next tick. Any other tap, or one on a still body, is remembered where it arrives.
- The habit and the twitches share one bar of 16 ticks, which is the chart's bar too. So a twitch of
  every 1, 2, 4, 8 or 16 ticks falls on slot 1 of each pass, though other twitches and circling
  pulses may shift against it.
- On a body that's twitching, the habit joins the twitches at their place, in one of slots 1 to 16,
  and a first tap goes where it falls in those. Nothing that's done with the habit moves, doubles or
  skips a twitch. On any other body the habit starts from slot 1, which is a first tap's slot even
  if that's a little behind.
- Twitches that begin while the habit is going fall in with it. Otherwise they come back where their
  count of ticks has got to, since that goes on through Hush and while Twitching is off.

### The grid

- The grid has a row for each junction with taps, in the order of fingers, toes, the brain and the
  rest. Any cell can be switched. Tab stops at one, the arrows move, and Enter or Space switches.
- **Bars** is 1, 2 or 4. Lengthening repeats what's there, shortening cuts off the end, and play
  keeps its slot, wrapped round to fit. **Clear** removes every tap, and is off while there are
  none.
- A row that you've emptied by switching a cell stays in its place, with the focus, and still works.
  It's no part of the habit, so it isn't saved or shared. It goes at Clear, Reset or a gift, when
  Undo or Redo crosses one of those last two, with its junction, or when you leave the body or the
  page.
- The grid doesn't scroll to follow the playing. A line at its foot says "More rows" or "More
  slots", with arrows, when some are out of view. A browser without scroll-state queries lights
  those edges.

### Undo

- Undo goes back 200 steps. A step is an edit, such as a whole drag or slide, a rename, a cell,
  Bars, Clear or Reset, or a take that added anything. The tempo's slider isn't a step, but undoing
  Reset or a gift brings the tempo back.
- An edit, Undo, Redo or another tab's change ends a take, but doesn't stop Repeat. The tempo,
  Twitching, a pinch, and picking a tool or a part don't end it.
- Undo reaches a replaced gift however many steps follow. The Undo that brings it back also takes
  back any steps that were older than the last 200.
- Undo is forgotten, and a replaced gift with it, when you choose another body, reload or leave the
  page, or agree to a further link, or when another tab changes this body, even just its tempo.

### Saving, links and other tabs

- Each body's wiring, names, tempo and habit are kept in the browser, and **Share** puts them in a
  link. Bodies and links from before habits open with an empty one.
- **Reset** puts a body back as it came. It asks first, while the music plays on. Declining or
  Escape changes nothing, and nor does accepting if another body has come on the stage since.
- A link opens as the Gift body, and from another body that counts as choosing the Gift. If it would
  replace a different gift, or your changes to this one, the page asks first.
- A link to just the gift that's on the stage keeps Undo as it is. A gift that's just like Blank is
  replaced without a question. If it's on the stage, that's a step, and Undo still reaches a gift
  that it had replaced.
- Once a link has opened, the address keeps its path and query, as do links shared from that tab.
- Other tabs follow each change. They give up a drag, a nerve that's begun and a picked nerve. A
  picked junction stays picked, and you go on typing its name, unless it has gone. Then its field
  goes too, and the keys are the page's again.

### Screens

- On a laptop, the column beside the body scrolls, and in Tune the chart goes below the settings.
- A phone on its side has the controls beside the body if it's at least 640 pixels wide, and
  otherwise below it with everything else. Under 370 pixels, the tools have no icons.

## What's proved

`stet prove` proves these for every wiring and any taps.

- **Pulses advance in whole ticks.** A pulse moves to the next stretch unless that's resting or it
  meets another. None appears unless the stretch behind it or a firing junction sent it, and none
  goes backward on a one-way nerve.
- **A resting stretch never fires.** No edit or pinch shortens the rest of a stretch or a junction
  that it leaves in place.
- **Two pulses that meet head-on in a nerve both vanish.**
- **A junction fires only when enough pulses have come to that very junction within its window,**
  and none counts toward two firings. It does fire when it's holding enough and isn't resting. This
  is proved from when its Needs, Within or Rests for last changed.
- **A junction sounds exactly once when it fires,** in its own voice, if the page isn't muted and
  the speaker is awake. Nothing else sounds but the preview in Tune. The proof ends where the page
  asks the speaker to play.
- **Each waiting tap arrives exactly once,** in its tick, unless its junction goes or there's a new
  start first. So does each beat of a roll or a twitch. A resting junction still drops it.
- **A repeating habit plays each of its taps exactly once in each pass,** in its slot. For a pass in
  which it's edited or restarted, what's proved is that each tick plays just the taps in its slot.
- **Recording never doubles, moves or loses a live tap,** and remembers it in that tick's slot, or
  the one before if it's late.
- **Only recording and edits change a habit.** Recording adds just your taps and rolls, switching a
  cell changes no other, and Bars repeats or cuts off what's there. An edit ends recording, and
  Repeat carries on from its slot.
- **The habit and the twitches share one bar,** so a twitch of every 1, 2, 4, 8 or 16 ticks falls on
  slot 1 of each pass. Only choosing a body moves twitches that are playing.
- **An edit keeps the pulses, rests and taps of what it leaves alone,** and a new junction or nerve
  starts with none. A tuned nerve keeps just those that the rules above say, and a pinch changes
  only one stretch's rest.
- **The body asks for more ticks** for as long as anything is waiting, moving, resting, rolling,
  twitching or repeating.
- **A new name is taken just when it has 1 to 20 characters, and looks neither empty nor like
  another junction's,** and never by a finger, a toe or the brain. A rename changes nothing else,
  and a drawn junction's name looks like no other. Working out how a name looks is only tested.
- **A key that's pressed in a text field never drums or runs a command.**
- **Reset takes your changes only if you agree,** and only from the body that it asked about.
- **When the page finds a gift that a link would replace, it goes on only if you agree.**
- **No nerve dangles, and no body loses a finger, a toe or its brain.** A body from storage or a
  link is checked for that each time it's read, and for a habit that taps a missing junction.

The proofs about sound, Reset, links and typing rely on Stet's experimental model of pages.

## What's only tested

- That each key, button, field and gesture makes the right change, and ends the right things.
- Undo and its reach to a replaced gift, finding whether there's a gift to replace, saving, links,
  other tabs, emptied rows, the lessons, the picture, the chart, the grid and the layout.
- That the clock gives the ticks that the body asks for, and each sound its exact time.
- The wait for the speaker, the line about no sound, and telling whether a tap is late.
- When a roll starts and stops, that a loop circles until it's canceled, the forecast of that, and
  the counts of collisions and dropped pulses. model.tests compares random play with a plain model.
- Tidying a typed name, working out how a name looks, and that the Name field counts as a text
  field. test/two_tabs.py types across a switch between two real tabs.
- That the fullest body, with a random habit and the longest names, fits in two thirds of the
  longest link that the page accepts. test/links.py tries the address, and a browser that won't
  copy.
- The synthesized samples, and what reaches the sound card. test/listen.py records the built page,
  and is the only check of that, so **after changing speaker.stet, run `stet test --scripts`.**

Nobody has listened to the samples or tried a real phone, and the grid's lit edges have no test.

## Known limits

- The lesson "Grow a nerve" isn't ticked off if the two junctions already had a nerve.
- On a phone, a tap that slips by 3 pixels is a drag. In Tune that moves the junction, makes a step
  and ends the take, and in Draw it fails to pick a start.
- One saved body that can't be read hides all the others, and the page says nothing.
- The letters don't drum on a Russian keyboard layout.
- A crowded body loses the beat. With 100 junctions and 160 nerves full of pulses, at 200 beats a
  minute, 58 ticks sounded in the time of 80. With fewer, or on a slow machine, sounds can be late.
- Two gifts' junctions count as one, in the proofs too, if both began as, say, "Junction 18". When
  Undo swaps those gifts, one gets the other's pulses and rest.
- A habit's tap just before a twitch on the same junction can silence that twitch.
- A reload or a link drops a name that's typed but not yet taken, and a click that takes a very long
  name can itself be lost.
- If the browser cancels a touch on one of Tune's sliders, the setting stays, but Undo doesn't light
  up.
- In a narrow, upright window, the body can hide the keyboard's focus, and leave little room below
  it.
- N stacks junctions on top of one another once its places run out.
- A reload opens the body that was last chosen in any tab. A link whose address differs from the
  tab's before the `#` is a reload too, and so forgets Undo.
- A hostile link of 15 KB can take about 30 seconds to open.

## The code

    stet test --scripts  # The scripts in test/ need Python 3 and Chromium.
    stet prove
    stet release         # This writes the site to site/dist.

It's all in site/src. These files have the rules, and no vars or views:

| Files | What they have |
|-|-|
| nerve, junction, network | How pulses move and junctions fire |
| wiring, anatomy, voice, habit | The plan of a body, which is what's saved |
| taps, twitches, looper, tick_log | Waiting taps and rolls, the twitches' bar, recording and repeating, and the latest ticks |
| performance | Those four and a network, played a tick at a time |
| synth | The drum sounds |
| bodies, tour, grooves, sketch, lesson | The bodies that come with the page, and the lessons |
| point, curve, target, drawing, reaction | Geometry, and the face's mood |
| naming | Tidying a name, how it looks, and the reasons for refusing one |
| history | A row of steps to undo, with one version that can be pinned |

These have the page's state, and what changes it:

| Files | What they have |
|-|-|
| player, speaker | The body that's on the stage, the clock and the sound card |
| gestures, keys | What pointers and keys do |
| tools, renaming | The tool and the picked parts, and a half-typed name |
| workshop, habit_edits | Edits of the wiring, and of the habit |
| undoing | Undo and Redo, and the preview or take that's under way |
| occasions | Which of those is ended by a pick, a step, a link, another tab or another body |
| library, sharing, progress | Saved bodies and gifts, links and their dialog, and finished lessons |

The other files are views, and app.stet also has the claims that cover the whole page. Tests are in
the .tests file of their subject, and share helpers.tests. Spec functions and model.tests are kept
apart from the code that they check, so that one slip can't change both.

The page uses Stet's look, icons, tabs, dialog, toasts, tooltips, shortcuts and undo, and the grid
moves by the keys of extra/data_table/cells. It leaves out extra/zoomable, because dragging and two
fingers already draw and drum. It leaves out the rest of extra/data_table, because the chart is a
drawing, the habit's cells are narrow switches, and that table would take the drumming letters for
typing. The line about no sound isn't a toast, because it has to stay for as long as it's true.
