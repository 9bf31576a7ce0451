# Reviews

## 2027-01-09, of 6e886e7

I played the built page in Chromium, with real key, mouse and touch events. I found two bugs, both
small, and none in the rules for pulses.

### What I tried

- Twelve random wirings with twitches, habits and taps, stepped for 120 ticks beside a model of my
  own. Every firing agreed.
- Twelve runs of 170 random keys, clicks, drags and renames. There was no error and no repeated name.
  Undo always led back to the body as it came, and Redo to where it had been.
- Odd names (emoji, accents, quotes, control characters), an input method, and leaving the field by
  a button or a slider.
- Two tabs, a frozen tab, one brought back by Back, one left open on the build before names, storage
  that's full or refused, a second gift, phones upright and on their side, and the fullest bodies.

### Bugs

1. **Undo can't bring back a replaced gift after 200 more edits, and it's lost.**
   - Input: on Blank, draw two junctions, call one "Mine", and open its link. Open a link to Twinge,
     and choose Replace it. In Tune, pick the Heart, and move it left and right with Shift and the
     arrows, 200 times. Each repeat of a held key counts, so that takes seconds. Then Undo for as long
     as it's offered.
   - Right answer: the gift with "Mine". README.md says "Undo then brings it back, until you leave that
     body or the page", and its list of when Undo is forgotten has no limit on steps.
   - What it did: Undo ran out on the second gift, with no warning. After 199 moves, the first came back.

2. **A name that's half typed loses its field when another tab changes the body, and the rest drums.**
   - Input: open Twinge in two tabs. In the first, in Tune, type "Big" as the Heart's name. Switch to
     the second, and move the tempo. Switch back, and type " kick 808".
   - Right answer: the field holds "Big kick 808", as it does if the second tab changes nothing.
     README.md says "If another tab changes the body while you type a name, you go on typing, unless
     that junction has gone", and "Typing a name never drums, and never runs one of the page's keys".
   - What it did: the Heart was still there, but Tune had nothing picked and no field. The typing
     drummed, and left Record waiting for a tap. It also drummed when the change came after a click
     in the field and before the first key. The simulated tabs in naming.tests don't show this.

### Gaps, for the owner to decide

I saw each of these. No rule forbids them.

- **One saved body that can't be read hides them all, and the page says nothing.** With Twinge's saved
  tempo set to 999 by hand, the junctions that I'd drawn on Blank were gone too. The next edit moved
  the old text to a key that the page doesn't offer. Going back to the build before names could do
  this for real, since it can't read a name of over 40 bytes, though I didn't try that. A tab that was
  left open on that build did no harm, as it refused to save.
- **Two names can look the same.** Beside "Left ear", the Heart can be "Left ear" with two spaces, or
  with a no-break space. It can be "Liver" and a zero-width space, or just a blank Braille cell. A link
  that's written by hand opens with two junctions called "Kick".
- **Two gifts' junctions can count as one.** Kick and Snare were in different places in two gifts.
  Both began as "Junction 18", and needed 2 pulses. I tapped Snare once, pressed Undo to get the other
  gift back, and Kick fired on one tap.
- **A habit can silence a twitch.** With a toe that twitches every 4 ticks, and habit taps on it in
  slots 4, 8, 12 and 16, no twitch after the first was heard.
- **A crowded body loses the beat.** With 100 junctions and 160 nerves full of pulses, at 200 beats a
  minute, 58 ticks sounded in the time of 80. With 60 junctions at 120, the tempo held, but most ticks
  had a sound that was late, by up to 83 ms. The three grooves were on time, but up to 104 ms late with
  the processor slowed four times. Each is one run, on a machine with no GPU.
- **A name that's typed but not yet taken is dropped** by a reload, or by a link that opens in that tab.
- **The letters don't drum on a Russian keyboard layout,** which she'd be on after typing "Большой
  барабан".
- **If the browser cancels a touch on one of Tune's sliders,** the new setting stays, but the Undo
  button doesn't light up for it.
