# The Tingling Nerve Drum

A drum machine that is a cartoon nervous system. Tap a toe, and hear the pulses race, collide and
cancel on their way to a drumming brain. The page synthesizes all of its own sound.

It's written in Stet, whose pages are experimental. It has only been tried in Chromium.

    stet run --watch    # serves it at http://127.0.0.1:8080
    stet test --scripts # the scripts in test/ need Python 3 and Chromium
    stet prove
    stet release        # writes the site to site/dist

## Playing it

- **Tap** a finger, a toe or any junction, or press its letter. Hold for a roll, and slide to strum.
  Tap a nerve to pinch it, which stops a pulse that's about to get there.
- **Draw** nerves by dragging between junctions. Start or end anywhere else for a new junction. A
  ring of nerves keeps a pulse circling. On the keyboard, Enter picks each end, and N makes a new one.
- **Tune** a junction's name, sound, threshold, window and rest, or make it twitch, which taps it
  every so many ticks. Tune a nerve's speed, rest and direction. Drag to move or bend, or press Shift
  and an arrow.
- **Record** your taps, and **Repeat** plays them round and round while you add more or rewire.
- **Pause** and **Step** go one tick at a time. **Hush** stops everything and rests the whole body.

The first body has eight things to try, and three others play grooves of their own. Each body's
changes are kept in the browser, and **Share** puts a body in a link. The Keys tab lists the rest.

## Rules that the owner has added to the brief

- **Reset asks first,** and the music plays on meanwhile. Declining, or Escape, changes nothing. So
  does accepting, if another body has come on the stage since.
- **A still body waits up to 2 seconds for a speaker that's waking,** and so do its taps. Then it plays
  on, and doesn't wait again until the speaker has been awake. It doesn't wait while muted, for Step,
  or for a speaker that falls asleep in mid-play.
- **The page says when it has no sound,** from the first tick that's played while the speaker is asleep
  or missing until that wakes, unless it's muted. Sounds that were missed are never played late.
- **Hush, choosing a body and Show me are a new start,** and end every rest. A part that's removed or
  cut off and then brought back is new.
- **A junction that takes another's place is new,** whether by Reset, Undo, Redo, a gift or another
  tab, and so are its nerves. Junctions are told apart by the names that they began with. Pulses on
  the old one's nerves are dropped and counted, as with Remove, and the rest of the body carries on.
- **A drag draws from where you pressed,** whatever was picked before, and from an empty place it starts
  at a new junction. Clicking one end and then the other works even if the second touch slips a little.
- **Lowering Takes may end a loop.** A pulse on the part that's cut off is dropped, and counted.
- **Circling is a forecast of 128 ticks.** The page says that a pulse is circling if, left alone,
  there would still be one by then. So a chain that takes that long counts as a loop, in the lessons too.

## Gifts and Undo

- **A link opens as the Gift body.** If that would replace an earlier gift, or your changes to this
  one, the page asks first.
- **Undo reaches the replaced gift however many edits follow.** Other steps older than the last 200
  go, so the Undo that brings it back takes those back too.
- **A link to just the gift that's on the stage keeps Undo as it is.**
- **Undo is forgotten, and the replaced gift with it,** when you choose another body, reload or leave
  the page, or agree to a further link, or when another tab changes this body, even just its tempo.

Where the owner didn't say:

- A gift that's just like Blank is replaced without a question. If it's on the stage, that's one more
  step, and Undo still reaches a gift that it had replaced.
- A link that opens while another body is on the stage counts as choosing the Gift.
- A link whose address differs from the tab's before the `#` counts as a reload, since the browser
  loads the page afresh for it.

## The habit

Each body has a habit: a loop of taps, empty at first, with one slot for each tick.

- **Repeat** (9) plays it round and round, from the next tick, and keeps the clock going.
  Its taps are ordinary pulses. Switching it off ends recording too, and pulses on their way carry on.
- **Record** (8) switches Repeat on, but an empty, stopped habit waits for your first tap. Each pass
  adds your taps, strums and rolls, but not pinches or twitches. A slot holds a junction once. With
  Record off again, it goes on repeating.
- **The habit and the twitches share one bar of 16 ticks.** A body is twitching when Twitching is on
  and it has a junction that twitches. There the habit joins the twitches at the place that they've
  reached, so it begins at one of slots 1 to 16, and a first tap goes in the slot where it falls. On
  any other body it starts from slot 1, which is where a first tap goes, and twitches that begin while
  it's going fall in with it.
- **So a twitch of every 1, 2, 4, 8 or 16 ticks falls on slot 1 of each pass.** Twitches at other
  gaps, and circling pulses, may still shift against a habit.
- **Recording, repeating or editing a habit never moves, doubles or skips a beat of the twitches.**
- **A tap that's a little behind the beat is remembered on it.** That's one that comes less than two
  thirds of a tick after a tick's time, and its roll moves with it. It's still heard on the next tick.
  Any other, or one on a paused or still body, is remembered where it arrives.
- **A remembered tap first repeats one whole pass later.** A live tap on an older one is a second pulse.
- **The grid** has a row for each junction that has taps, and any cell can be switched. **Bars** is 1,
  2 or 4. Lengthening repeats what's there, shortening cuts off the end, and play keeps its slot,
  wrapped round to fit. **Clear** removes every tap.
- **A row that you empty by switching a cell stays in its place,** with the focus on that cell, and its
  cells still work. It goes at Clear or Reset, when its junction is removed or replaced, or when you
  leave the body or the page. It isn't saved or shared, and a habit with no taps is still empty.
- **The grid makes it plain when rows or slots are out of view.**
- **A take is one step to undo,** if it added anything, and so is a cell, Bars or Clear. Any edit,
  Undo, Redo or change from another tab first ends the take. None stops Repeat.
- **A junction's taps go when it's removed,** and one that takes its place never inherits them.
- **Hush and Show me stop it,** and keep its taps. Choosing a body, even the one that's there,
  starts its twitches and its habit together on slot 1, though an empty habit stays stopped. A reload
  or a link opens it stopped.
- **It's part of the body:** saved, followed by other tabs, put in a link and emptied by Reset. Older
  links and saved bodies open with an empty one.

Where the owner didn't say:

- While Record waits, Repeat is still off, and comes on with the first tap. So ending that take leaves
  the habit stopped, and pressing Repeat starts the recording without a tap.
- A tap is remembered if Record is on when you make it, even if the take ends before it arrives.
- If the body is playing but not twitching, a first tap that's a little behind makes that tick slot 1,
  so the habit lines up with what's playing. If it's twitching, a first tap that's just behind the last
  tick of their bar goes in slot 16, however many bars there are.
- The twitches' count of ticks goes on while Twitching is off, and through Hush. They come back where
  it has got to, unless they have a habit to fall in with.
- The chart's bars are the twitches' bars, so what's drawn moves along when those begin afresh.
- A habit's tap on a junction that twitches is an ordinary pulse, so the rest that follows it can drop
  a twitch, as a live tap's can.
- A tap that's made just before a tick, but reaches the page after it, is remembered in that tick's slot.
- Enter on a junction and **Tap it** are taps. The tempo, Twitching, a pinch, and picking a tool or a
  part aren't edits, so they don't end a take.
- The grid's rows are in the body's order: fingers, toes, the brain, then the rest. Tab stops at one
  cell, the arrows move, and Enter or Space switches it. A long habit scrolls sideways, and the grid
  doesn't scroll by itself to follow the slot that's playing.
- Once you've emptied a row, it stays even if it gets taps and Undo or Bars takes them
  again. It goes when Undo or Redo crosses a Reset or a gift. Clear is off while the habit has no taps,
  even if it has empty rows.
- A line at the grid's foot says "More rows" or "More slots", with an arrow for each way that there's
  more. A browser that lacks CSS's scroll-state queries lights those edges of the grid instead.

## Names

- **In Tune, any junction but a finger, a toe or the brain has a Name field.** Enter, or leaving the
  field, takes the new name. Escape puts back what was there. Spaces at either end are dropped,
  and each run of spaces of any kind inside becomes one plain space, before the name is counted.
- **A name has 1 to 20 characters, in any script.** They're counted as Unicode code points, once each
  accent has been joined to its letter where Unicode has one character for the two (NFC). So é, ж, 鼓
  and 🥁 are one each. A mark that stays apart, such as a Hindi vowel sign, is one more, and an emoji
  that's made of several counts as those: a flag is two.
- **A name that's empty, too long, or just the same as another junction's is refused.** The page says
  why, and the old name stays.
- **Characters that show nothing don't count when names are compared.** Those are Unicode's default
  ignorable and control characters, and U+2800. A name with only those and spaces is empty.
- **Neither renaming nor drawing ever gives two junctions the same name,** or names that differ only in
  how spaces are typed, or in characters that show nothing. Letters that merely look alike, such as a
  Latin and a Cyrillic "a", still differ. Saved bodies and links open with the names that they have.
- **Typing a name never drums, and never runs one of the page's keys.**
- **If another tab changes the body, a picked junction stays picked, and you go on typing,** unless
  that junction has gone.
- **The new name shows wherever the old one did,** and the longest fits on a phone. The lessons keep
  their words. The junction's place, sound, settings and nerves stay as they were.
- **A rename is one step to undo.** One that's refused, or changes nothing, is no step.
- **Names are part of the body:** saved, followed by other tabs, put in a link and put back by Reset.

Where the owner didn't say:

- A renamed junction is still the same junction. It keeps its pulses, its rest, its roll and its row
  of the habit, and so it does when Undo, Redo, Reset or another tab changes its name. One that's only
  been given a removed junction's name is still another junction. Two gifts' junctions that both
  began as "Junction 18" count as one, whatever they're called now.
- Capitals count, so "liver" isn't "Liver". A tab or a line break counts as a space.
- Characters that show nothing stay in a name that's taken, and count toward its 20.
- A drawn junction whose number is taken gets the next one that's free.
- After Enter, the reason for a refusal is beside the field. If you've left the field, it's in a toast.
- A long name wraps wherever it's shown, but scrolls in the field. Tune's heading has all of it.
- The focus stays in the field after Enter or Escape, so that a slip can't drum or remove anything.
  While it's there, Ctrl+Z undoes only typing.
- A rename is an edit, so it ends a take. One that's refused, or changes nothing, doesn't.
- Switching tabs leaves the field, so it takes what you've typed so far.
- If another tab removes the junction, its field goes too, and the keys are the page's again.

## The rules, and what's proved

A tick is a sixteenth note. A nerve is a row of stretches, each drawn as a dash. These are proved
for every wiring and any taps, within the limits that follow the list:

- **Pulses advance in whole ticks.** Each tick that's played moves the whole body on by exactly one.
  A pulse moves to the next stretch unless that's resting or it meets another. No pulse appears
  unless the stretch behind it or a firing junction sent it, and none goes backward on a one-way nerve.
- **A resting stretch never fires.** One that has fired or been pinched sits out its whole rest,
  whatever edits and pinches come meanwhile, unless it's removed or replaced, or the body is hushed.
  No edit or pinch shortens a junction's rest either.
- **Two pulses that meet head-on in a nerve both vanish,** inside a stretch or between two.
- **A junction fires only when enough pulses arrive within its window.** No pulse counts toward two
  firings. It does fire when the pulses that it's holding are enough and it isn't resting. What it
  hears is just its taps and the pulses that leave its nerves.
- **A junction fires only on pulses that came to that very junction.** One that takes another's place
  starts with no pulses, rest, taps or roll, and its nerves start empty and rested.
- **Each waiting tap arrives exactly once,** in the tick that it's due, unless its junction is
  removed or replaced, or the body is hushed first. So does each beat of a roll or a twitch.
- **While the habit repeats, each of its taps arrives exactly once in each pass,** in its slot and at
  that very junction. A tap that you're recording arrives once, and isn't also repeated in that tick.
  An edit ends recording, but Repeat carries on from the same slot, wrapped round to fit.
- **While the habit is going, a twitch of every 1, 2, 4, 8 or 16 ticks falls on slot 1 of each pass,**
  however the two were started. Repeat, Record and a first tap begin in the twitches' place in their
  bar, or at slot 1 if the body isn't twitching.
- **Only choosing a body moves twitches that are playing.** It starts all of them on the next tick,
  with the habit's slot 1. Nothing that's done with the habit moves, doubles or skips one of their
  taps, or switches Twitching.
- **Recording never doubles, moves or loses a live tap.** Recorded or not, a tap adds just one pulse to
  the next tick. It's remembered in that tick's slot, or the one before if it's late. Telling whether
  it's late is only tested.
- **Only recording and edits change a habit.** With Record off, no tick or tap does. With it on, the
  habit gains your taps and the beats of your rolls, and nothing else. Rewiring takes just the taps
  of the junctions that are removed or replaced.
- **Switching a cell changes no other, and Bars repeats or cuts off what's there.**
- **A junction sounds exactly once when it fires.** Each tick's list of sounds has one for each
  junction that fired, in that junction's voice, and nothing else. Unless the page is muted, a
  speaker that's awake is asked once for each of those. One that isn't awake is asked for none, and
  the tick is noted as missed. Its only other sound is the preview in Tune.
- **An edit leaves the other nerves' pulses and rests as they were,** and a pinch changes only one
  stretch's rest. Which pulses and rests a tuned nerve keeps is proved too, and is under Choices below.
- **The body asks for more ticks** for as long as a tap is waiting, a pulse is on its way or being
  held, or anything is resting, rolling, twitching or repeating. That the clock gives them, and on
  time, is only tested.
- **Reset takes your changes only if you agree,** and only from the body that it asked about. That it
  does reset when you agree, and the question's words, are only tested.
- **A link replaces the Gift body only if you agree.** Telling whether there's one to replace is only
  tested.
- **Neither renaming nor drawing gives two junctions names with the same appearance.** Working out a
  name's appearance, by evening out its spaces and leaving out what shows nothing, is only tested. An
  older body, or a link that was written by hand, may come with two that are the same, and opens anyway.
- **A new name is taken just when it has 1 to 20 characters, and its appearance is neither empty nor
  another junction's,** and never by a finger, a toe or the brain. A refused one changes nothing.
  Tidying its spaces and joining its accents beforehand is only tested.
- **A rename changes nothing in the wiring but that junction's name.** It's still the same junction,
  so it keeps its pulses, rests and taps.
- **A key that's pressed in a text field never drums or runs a command.** That the Name field counts
  as one, and that it stays for as long as its junction does when another tab changes the body, are
  only tested.
- **No nerve dangles,** and a body can't lose a finger, a toe or its brain. A body that's read from
  storage or a link is checked for that at run time, and for a habit that taps a missing junction.

### Where the proofs stop

- The proofs take two junctions to be the same one if they were given the same number when they were
  made, and began with the same name. Two gifts can each have such a "Junction 18". When Undo swaps
  those gifts, one junction gets the other's pulses and rest, whatever they're called now.
- A tap that arrives isn't always heard, since a resting junction drops it. So a habit's tap just
  before a twitch on the same junction can silence that twitch.
- The rule about a window is proved from when the junction's Needs, Within or Rests for last changed.
  Changing one of those makes it forget the pulses that it held.
- The rule about a pass is proved for one in which the habit isn't edited or started again. Across
  those, it's proved of each tick that it plays just the taps in its slot.
- The rules are proved of the body and the changes that can be made to it. That each key, button,
  field and gesture makes the right change is only tested, and so are saving and Undo.
- A sound that's still ringing when the speaker falls asleep is cut off, and one from the last 40
  milliseconds is lost. The line about no sound comes with the next tick.
- The proof about sound ends where the page asks the speaker to play, and doesn't say that a sound is
  heard on time. It and those about Reset, links and typing rely on Stet's experimental model of pages.

## What's only tested

- The clock: that it runs until the body is idle, and gives each sound its tick's exact time.
- The wait for the speaker, and that the line about no sound shows from a missed tick until the speaker
  wakes. waking.tests compares hits with what's heard, while a speaker sleeps and wakes at random.
- What reaches the sound card. test/listen.py records the built page in Chromium, and checks a
  phrase's timing to two samples, its voices, its sides and that the fullest body doesn't clip. It's
  the only check of that, so **after changing speaker.stet, run `stet test --scripts`.**
- The synthesized samples: their pitch and loudness, and that they start and end in silence. Nobody
  has listened to them yet.
- That a loop keeps circling until a well-timed tap cancels it, and the forecast of that.
- When a roll starts and stops, and the counts of collisions and dropped pulses. model.tests compares
  those, every firing and the habit with a plain model, through random taps, pinches, edits, renames,
  takes, hushes and new starts.
- The two thirds of a tick, that a late tap's roll moves with it, and that a roll can start a habit
  that's waiting.
- That a take is one step to undo, and that the fullest body with a random habit and the longest names
  takes less than two thirds of the longest link.
- The picture, the chart, the grid and its signs. The lit edges that stand in for those have no test,
  and were only looked at by forcing them on in Chromium.
- The Name field: Enter, Escape, leaving it, its reasons, and where the new name shows.
  test/two_tabs.py types across a switch between two real tabs. No real phone's keyboard has been tried.
- Drawing, the tuning controls, Undo and its reach to a replaced gift, emptied rows, saving, two tabs
  at once, links, the lessons and the phone's layout.

## Choices where the brief is silent

- A tap is one pulse arriving at a junction, on the next tick. If the body is still, that tick comes
  at once.
- For the speaker's sake, a body is still when its clock has stopped: in a pause, after Hush, or eight
  ticks after its last pulse and rest. So Resume waits for a waking speaker too. The 2 seconds count
  from when the wait began, even if you pause, hush or mute meanwhile.
- Junctions rest too, and drop the pulses that come meanwhile.
- A nerve is one-way or two-way, and only a two-way one can have a collision. Pulses that meet at a
  junction count toward its firing, and neither goes down the nerve that the other is leaving.
- There are two well-timed taps that cancel a loop. The first body's right little toe sends a pulse
  the wrong way round its belly. A pinch rests one stretch for four ticks, which stops the
  pulse that's coming to it in any loop.
- Tuning a nerve never moves a pulse or makes one. **Takes** adds and cuts off stretches at the
  nerve's end, and a new one starts rested. **Rests for** applies from each stretch's next firing.
  **Reverse** leaves each rest where it is in the picture.
- A pulse that an edit leaves no place for is dropped: one on a stretch that's cut off, one that's
  going backward when **Two-way** is switched off, and any on a nerve that's removed, or is
  reversed and so runs against it.
  The next tick shows and counts it. It isn't moved back along a shortened nerve, since that could
  put it on a stretch that's resting.
- A near miss counts as a tap on a finger or a toe, unless it's on the middle of a nerve that's too
  close to those to be tapped otherwise.
- In Draw, pressing on an empty place makes a junction at once. It stays if the drag is given up.
  If a start is already picked, a press counts as the second click until it has gone more than 10
  pixels and left the junction that it was on.
- The keyboard pinches only a nerve's middle stretch, with Pinch it, and rolls only on fingers and toes.
- The tempo's slider isn't a step to undo, but undoing **Reset** or a gift brings the tempo back.
- A body has at most 160 junctions and 160 nerves.
- A phone on its side has the controls beside the body, if it's at least 640 pixels wide. The other
  bodies, the grid, the chart and Tune's settings are below, as are the controls on a smaller phone.
- On a phone that's less than 370 pixels wide, the tools have no icons.
- On a laptop, the column beside the body scrolls, and in Tune the chart goes below the settings.
- The music waits while its tab is hidden.

## The code

It's all in site/src. These files have no vars or views:

| | |
|-|-|
| nerve, junction, network | The rules and their proofs |
| wiring, anatomy, voice, habit | The plan of a body, which is what's saved |
| performance, looper | Waiting taps, rolls, twitches, recording, repeating and the record of each tick, with their proofs |
| synth | The drum sounds |
| bodies, tour, grooves, sketch, lesson | The bodies that come with the page, and the things to try |
| point, curve, target, drawing, reaction | Geometry, and the face's mood |
| naming | Tidying a name that's typed, its appearance, and the reasons for refusing one |
| history | The steps to undo, with a replaced gift kept for good |

The state is in player, speaker, workshop, gestures, keys, library, sharing and progress. The other
files are views.

It uses Stet's look, icons, tabs, dialog, toasts, tooltips, shortcuts and undo, and the grid moves by
the keys of extra/data_table/cells. It leaves out extra/zoomable, because dragging and using two
fingers already mean drawing and drumming here. It leaves out the rest of extra/data_table, because
the chart is a drawing with nothing to sort or filter, and the habit's cells are switches, far
narrower than that table's columns. Its grid would also take the letters that drum for typing. The
line about no sound isn't a toast, because it has to stay for as long as it's true.
