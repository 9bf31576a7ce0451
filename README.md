# The Tingling Nerve Drum

A drum machine that is a cartoon nervous system. Tap a toe, and hear the pulses race, collide and
cancel on their way to a drumming brain. The page synthesizes all of its own sound.

It's written in Stet, whose pages are experimental. It has only been tried in Chromium.

    stet run --watch    # serves it at http://127.0.0.1:8080
    stet test --scripts # the script in test/ needs Python 3 and Chromium
    stet prove
    stet release        # writes the site to site/dist

## Playing it

- **Tap** a finger, a toe or any junction, or press its letter. Hold for a roll, and slide to strum.
  Tap a nerve to pinch it, which stops a pulse that's about to get there.
- **Draw** nerves by dragging between junctions. Start or end anywhere else for a new junction. A
  ring of nerves keeps a pulse circling.
- **Tune** a junction's sound, threshold, window and rest, or make it twitch, which taps it every so
  many ticks. Tune a nerve's speed, rest and direction. Drag to move or bend.
- **Pause** and **Step** go one tick at a time. **Hush** stops everything and rests the whole body.

The first body has seven things to try, and three others play grooves of their own. Each body's
changes are kept in the browser, and **Share** puts a body in a link. The Keys tab lists the rest.

## The rules, and what's proved

A tick is a sixteenth note. A nerve is a row of stretches, each drawn as a dash. These are proved
for every wiring and any taps:

- **Pulses advance in whole ticks.** In a tick, a pulse moves to the next stretch unless that's
  resting or it meets another. No pulse appears unless the stretch behind it or a firing junction sent it.
- **A resting stretch never fires.** One that has fired sits out its nerve's whole rest.
- **Two pulses that meet head-on in a nerve both vanish,** inside a stretch or between two.
- **A junction fires only when enough pulses arrive within its window.** No pulse counts toward two
  firings. It does fire when the pulses that it's holding are enough and it isn't resting. What it
  hears is just its taps and the pulses that leave its nerves.
- **It sounds exactly once when it fires.** Each tick's list of sounds has one for each junction that
  fired, in that junction's voice, and nothing else. Getting that list to the speaker is only tested.
- **No nerve dangles,** and a body can't lose a finger, a toe or its brain.

The claims that span several ticks are about a nerve or a junction that isn't edited, pinched or
hushed meanwhile. A pinch is proved to shorten no rest, and an edit to shorten no junction's rest. A
nerve that's reversed starts afresh, and so does everything after Hush.

## What's only tested

- The clock, rolls and twitches, and that each sound is asked for at its tick's exact time.
- What reaches the sound card. test/listen.py records the built page in Chromium, and checks each
  sound's time to two samples, its length and its side. Plain `stet test` doesn't run it.
- The synthesized samples: their pitch and loudness, and that they start and end in silence. Nobody
  has listened to them yet.
- The picture, the chart and its counts of hits, collisions and dropped pulses.
- Drawing, tuning, Undo, saving, two tabs at once, links, the lessons and the phone's layout.

## Choices where the brief is silent

- A tap is one pulse arriving at a junction, on the next tick. If the body is still, that tick comes
  at once.
- Junctions rest too, and drop the pulses that come meanwhile.
- A nerve is one-way or two-way, and only a two-way one can have a collision. Pulses that meet at a
  junction count toward its firing, and neither goes down the nerve that the other is leaving.
- There are two well-timed taps that cancel a loop. The first body's right little toe sends a pulse
  the wrong way round its belly. A pinch rests one stretch for four ticks, which stops the
  pulse that's coming to it in any loop.
- Tuning a nerve never moves a pulse or makes one. **Takes** adds and cuts off stretches at the
  nerve's end, and a new one starts rested. **Rests for** applies from each stretch's next firing.
- A pulse that an edit leaves no place for is dropped: one on a stretch that's cut off, one that's
  going backward when **Two-way** is switched off, and any on a nerve that's reversed or removed.
  The next tick shows and counts it. So shortening a nerve can end a loop, since moving its pulse
  back could put it on a stretch that's resting.
- The page says that a pulse is circling if, left alone, there would still be one 128 ticks later.
  So a chain that's longer than that is called a loop too.
- A body has at most 160 junctions and 160 nerves.
- The music waits while its tab is hidden.
- A link opens as the Gift body. A second link replaces that, and Undo brings the first back until
  you leave that body or the page.

## The code

It's all in site/src. These files have no vars or views:

| | |
|-|-|
| nerve, junction, network | The rules and their proofs |
| wiring, anatomy, voice | The plan of a body, which is what's saved |
| performance | Waiting taps, rolls, twitches and the record of each tick |
| synth | The drum sounds |
| bodies, tour, grooves, sketch, lesson | The bodies that come with the page, and the things to try |
| point, curve, target, drawing, reaction | Geometry, and the face's mood |

The state is in player, speaker, workshop, gestures, keys, library, sharing and progress. The other
files are views.

It uses Stet's look, icons, tabs, dialog, toasts, tooltips, shortcuts and undo. It leaves out
extra/zoomable, because dragging and using two fingers already mean drawing and drumming here, and
extra/data_table, because the chart is a drawing with nothing to sort or filter.
