# Reviews

## 2027-01-09, of 6e886e7

I played the built page in Chromium, with real key, mouse and touch events. I found two bugs, both
small, and none in the rules for pulses.

### What I tried

- Twelve random wirings with twitches, habits and taps, stepped for 120 ticks beside a model of my
  own. Every firing agreed.
- Twelve runs of 170 random keys, clicks, drags and renames. There was no error and no repeated name.
  Undo always led back to the body as it came, and Redo to where it had been.
- Odd names (emoji, accents, quotes, control characters), an input method, and leaving the field by
  a button or a slider.
- Two tabs, a frozen tab, one brought back by Back, one left open on the build before names, storage
  that's full or refused, a second gift, phones upright and on their side, and the fullest bodies.

### Bugs

1. **Undo can't bring back a replaced gift after 200 more edits, and it's lost.**
   - Input: on Blank, draw two junctions, call one "Mine", and open its link. Open a link to Twinge,
     and choose Replace it. In Tune, pick the Heart, and move it left and right with Shift and the
     arrows, 200 times. Each repeat of a held key counts, so that takes seconds. Then Undo for as long
     as it's offered.
   - Right answer: the gift with "Mine". README.md says "Undo then brings it back, until you leave that
     body or the page", and its list of when Undo is forgotten has no limit on steps.
   - What it did: Undo ran out on the second gift, with no warning. After 199 moves, the first came back.

2. **A name that's half typed loses its field when another tab changes the body, and the rest drums.**
   - Input: open Twinge in two tabs. In the first, in Tune, type "Big" as the Heart's name. Switch to
     the second, and move the tempo. Switch back, and type " kick 808".
   - Right answer: the field holds "Big kick 808", as it does if the second tab changes nothing.
     README.md says "If another tab changes the body while you type a name, you go on typing, unless
     that junction has gone", and "Typing a name never drums, and never runs one of the page's keys".
   - What it did: the Heart was still there, but Tune had nothing picked and no field. The typing
     drummed, and left Record waiting for a tap. It also drummed when the change came after a click
     in the field and before the first key. The simulated tabs in naming.tests don't show this.

### Gaps, for the owner to decide

I saw each of these. No rule forbids them.

- **One saved body that can't be read hides them all, and the page says nothing.** With Twinge's saved
  tempo set to 999 by hand, the junctions that I'd drawn on Blank were gone too. The next edit moved
  the old text to a key that the page doesn't offer. Going back to the build before names could do
  this for real, since it can't read a name of over 40 bytes, though I didn't try that. A tab that was
  left open on that build did no harm, as it refused to save.
- **Two names can look the same.** Beside "Left ear", the Heart can be "Left ear" with two spaces, or
  with a no-break space. It can be "Liver" and a zero-width space, or just a blank Braille cell. A link
  that's written by hand opens with two junctions called "Kick".
- **Two gifts' junctions can count as one.** Kick and Snare were in different places in two gifts.
  Both began as "Junction 18", and needed 2 pulses. I tapped Snare once, pressed Undo to get the other
  gift back, and Kick fired on one tap.
- **A habit can silence a twitch.** With a toe that twitches every 4 ticks, and habit taps on it in
  slots 4, 8, 12 and 16, no twitch after the first was heard.
- **A crowded body loses the beat.** With 100 junctions and 160 nerves full of pulses, at 200 beats a
  minute, 58 ticks sounded in the time of 80. With 60 junctions at 120, the tempo held, but most ticks
  had a sound that was late, by up to 83 ms. The three grooves were on time, but up to 104 ms late with
  the processor slowed four times. Each is one run, on a machine with no GPU.
- **A name that's typed but not yet taken is dropped** by a reload, or by a link that opens in that tab.
- **The letters don't drum on a Russian keyboard layout,** which she'd be on after typing "Большой
  барабан".
- **If the browser cancels a touch on one of Tune's sliders,** the new setting stays, but the Undo
  button doesn't light up for it.

## 2027-01-09, a second look, of 8c52017

The code is as it was for the review above, so I looked elsewhere, and didn't try its findings again.
I played the built page in Chromium. I found two small bugs, and none in the rules for pulses or habits.

### What I tried

- Fifteen random wirings, each for 450 steps beside a model of my own, with edits while pulses were on
  their way: Takes, Rests for, Needs, Two-way, Reverse, pinches, rolls, twitches, Record, Repeat, Bars,
  Hush and choosing the body again. Every firing, rest and cell agreed, as did the number of pulses.
- Taps behind the beat on the real clock, the sounds' timing while a junction is dragged, and nearly
  four minutes of Crossfire at 200 beats a minute, in which memory stayed at about 5 MB.
- Keys while a dialog is open, with Caps Lock, and after a button has been disabled under the focus.
  Letting go of a roll outside the picture, and reloading or leaving a body straight after an edit.
- Each Show me, picking every nerve of every body with the mouse, and drawing until the body is full.
- Damaged, mangled and oversized links, fifteen window sizes, and forced colors.

### Bugs

1. **After a click has made a junction, the next drag draws the wrong nerve, or none.**
   - Input: on Blank, in Draw, click the empty chest, which makes Junction 18. Then drag from the Left
     big toe to Junction 18. Or, in place of that, drag from the Left big toe to the Brain.
   - Right answer: "Left big toe → Junction 18", or "Left big toe → Brain". README.md says "Draw nerves
     by dragging between junctions", and placing a junction and then wiring a toe to it is an ordinary
     way to begin. The hint does say "From Junction 18" meanwhile, but README.md gives no such exception.
   - What it did: the first drag drew nothing, and said nothing. The other drew "Junction 18 → Brain",
     and left the toe with no nerve. Touch did the same. Making the same drag again worked.

2. **"Grow a nerve" isn't ticked off if the two junctions already had a nerve.**
   - Input: on Twinge, with nothing saved, choose Draw, and drag from the Left palm to the Left elbow.
     Choose Tap, tap the Left palm, and wait. Or do that from the Left sole back to the Left big toe.
   - Right answer: the lesson is done. It says "Choose Draw, and drag from one junction to another.
     Then tap its start", and from the Left palm to the Brain that does tick it off.
   - What it did: the nerve was drawn, but the lesson stayed undone, with no word of why.

### Gaps, for the owner to decide

I saw each of these.

- **On a phone, a tap that slips by 3 pixels is a drag.** At 390 pixels wide, in Tune, it moved the
  Heart, made a step to undo and ended the take. In Draw, it failed to pick the junction. A slip of 2
  pixels was a tap. These were emulated touches, and a real phone may hide some of a slip.
- **There are two more quiet ways to lose a replaced gift.** After Replace it, open the same link again
  in that tab, or move the Gift's tempo in another tab. Neither asks, and Undo is empty afterward.
  README.md lists both under when Undo is forgotten, but also says that Undo brings the gift back
  "until you leave that body or the page".
- **Switching a row's last tap off and on again puts it on another junction.** The row goes, and the
  next one moves up under the pointer. Two clicks on "Left pinky, slot 1", 0.6 seconds apart, left a
  tap in "Left long finger, slot 1". A quick double click only removed the tap.
- **In a narrow, upright window, the body hides the keyboard's focus.** At 390 by 664, going back from
  Tune's last nerve with Shift+Tab, 22 of 26 stops were under the picture or its tools. At 599 by 640,
  those leave only 73 pixels for everything else.
- **N stacks junctions exactly on top of one another** once its places run out. On Blank, 70 of them
  took only 52 places.
- **A click that takes a long name can be lost.** I typed 20 Ws as the Heart's name and clicked Ding.
  The name was taken, but it stayed a Thump. With "My big kick drum one", the click worked.
- **A reload opens the body that was last chosen in any tab,** which may not be the one that was there.
- **A hostile link of 15 KB takes about 30 seconds to open.** It was Twinge with one more field, which
  held five million nested lists. The page never makes such a link.
