// The body that the page opens with. Each of its limbs shows off one of the rules.
import ./sketch { Sketch }
import ./wiring { Wiring }

pub const body: Wiring = build()

fn build() -> Wiring {
  var sketch = Sketch()
  sketch.junction("Throat", 500, 290, :click, 8)
  sketch.nerve("Throat", "Brain", 1, bend: -98)
  add_stubbed_foot(edit sketch)
  add_tiring_hand(edit sketch)
  add_echoing_hand(edit sketch)
  add_chest(edit sketch)
  add_belly_loop(edit sketch)
  add_loop_foot(edit sketch)
  sketch.wiring
}

// From the sole, a quick nerve goes straight to the brain, and a slow one throbs its way up.
fn add_stubbed_foot(edit sketch: Sketch) {
  sketch.junction("Left sole", 160, 615, :click, 3)
  sketch.junction("Left thigh", 405, 605, :click, 5)
  sketch.nerve("Left big toe", "Left sole", 1, bend: -10)
  sketch.nerve("Left second toe", "Left sole", 2)
  sketch.nerve("Left third toe", "Left sole", 1, bend: -12)
  sketch.nerve("Left third toe", "Left sole", 3, bend: 14)
  sketch.nerve("Left sole", "Left thigh", 1, bend: 66)
  sketch.nerve("Left thigh", "Throat", 1, bend: -42)

  sketch.junction("Left heel", 175, 735, :throb, 8)
  sketch.junction("Left knee", 310, 718, :throb, 6)
  sketch.junction("Left hip", 372, 545, :throb, 4)
  sketch.junction("Left ribs", 372, 430, :throb, 2)
  sketch.junction("Left ear", 352, 160, :thump, 4)
  sketch.nerve("Left little toe", "Left heel", 2, bend: 22)
  sketch.nerve("Left sole", "Left heel", 5, rest: 2, bend: 14)
  sketch.nerve("Left heel", "Left knee", 2, bend: 6)
  sketch.nerve("Left knee", "Left hip", 3, bend: 30)
  sketch.nerve("Left hip", "Left ribs", 3, bend: -8)
  sketch.nerve("Left ribs", "Left ear", 4, bend: 72)
  sketch.nerve("Left ear", "Brain", 2, bend: -22)
}

// Each finger's nerve needs a longer rest than the last, so each makes its own pattern from a roll.
fn add_tiring_hand(edit sketch: Sketch) {
  sketch.junction("Left palm", 160, 268, :clap)
  sketch.junction("Left elbow", 262, 372, :click, 6)
  sketch.nerve("Left thumb", "Left palm", 1, bend: -14)
  sketch.nerve("Left pointer", "Left palm", 1, rest: 3, bend: -12)
  sketch.nerve("Left pointer", "Left palm", 1, rest: 5, bend: 12)
  sketch.nerve("Left long finger", "Left palm", 1, rest: 3)
  sketch.nerve("Left pinky", "Left palm", 1, rest: 5, bend: 12)
  sketch.nerve("Left palm", "Left elbow", 2, bend: 10)
}

// Three of these fingers have two nerves, of different speeds.
fn add_echoing_hand(edit sketch: Sketch) {
  sketch.junction("Right palm", 840, 268, :ding, 4)
  sketch.junction("Right elbow", 738, 372, :click, 4)
  sketch.nerve("Right thumb", "Right palm", 1, bend: 14)
  for (finger, echo) in [("Right pointer", 3), ("Right long finger", 4), ("Right pinky", 7)] {
    sketch.nerve(finger, "Right palm", 1, bend: 12)
    sketch.nerve(finger, "Right palm", echo, bend: -12)
  }

  sketch.nerve("Right palm", "Right elbow", 2, bend: -10)
}

// Pulses from the two arms meet head-on between the shoulders, and the heart needs them both.
fn add_chest(edit sketch: Sketch) {
  sketch.junction("Left shoulder", 388, 335, :plink, 1)
  sketch.junction("Right shoulder", 612, 335, :plink, 3)
  sketch.junction("Heart", 500, 402, :thump, 2)
  sketch.trigger("Heart", needs: 2, window: 3)
  sketch.nerve("Left elbow", "Left shoulder", 1, bend: 8)
  sketch.nerve("Right elbow", "Right shoulder", 1, bend: -8)
  sketch.nerve("Left shoulder", "Right shoulder", 8, is_two_way: true)
  sketch.nerve("Left shoulder", "Heart", 6, bend: 14)
  sketch.nerve("Right shoulder", "Heart", 6, bend: -14)
  sketch.nerve("Left shoulder", "Throat", 3, bend: -10)
  sketch.nerve("Right shoulder", "Throat", 3, bend: 10)
}

// The loop is one bar long, and only the nerve that closes it is one-way. That nerve rests for
// longer than the others, so a pulse that comes to the tailbone just then can only go backward,
// where it meets the circling one head-on.
fn add_belly_loop(edit sketch: Sketch) {
  sketch.junction("Appendix", 574, 575, :thump)
  sketch.junction("Liver", 552, 482, :slap, 7)
  sketch.junction("Spleen", 456, 478, :click, 7)
  sketch.junction("Kidney", 438, 565, :thump, 7)
  sketch.junction("Tailbone", 500, 634, :clap, 7)
  sketch.nerve("Appendix", "Liver", 4, bend: 14, is_two_way: true)
  sketch.nerve("Liver", "Spleen", 3, bend: 14, is_two_way: true)
  sketch.nerve("Spleen", "Kidney", 3, bend: 14, is_two_way: true)
  sketch.nerve("Kidney", "Tailbone", 2, bend: 14, is_two_way: true)
  sketch.nerve("Tailbone", "Appendix", 4, rest: 6, bend: 14)
}

// The big toe starts the loop, the little toe can cancel it, and the others ring up to the brain.
fn add_loop_foot(edit sketch: Sketch) {
  sketch.junction("Right sole", 840, 615, :plink, 6)
  sketch.junction("Right heel", 825, 735, :click, 9)
  sketch.junction("Right ankle", 732, 668, :click, 2)
  sketch.junction("Right knee", 672, 695, :plink, 7)
  sketch.junction("Right ribs", 630, 450, :plink, 8)
  sketch.junction("Right ear", 648, 160, :ding, 6)
  sketch.nerve("Right big toe", "Right ankle", 1, bend: -26)
  sketch.nerve("Right ankle", "Appendix", 1, bend: -26)
  sketch.nerve("Right little toe", "Right heel", 1, bend: -22)
  sketch.nerve("Right heel", "Tailbone", 1, bend: -36)
  sketch.nerve("Right second toe", "Right sole", 2)
  sketch.nerve("Right third toe", "Right sole", 1, bend: 12)
  sketch.nerve("Right third toe", "Right sole", 4, bend: -14)
  sketch.nerve("Right sole", "Right knee", 2, bend: -34)
  sketch.nerve("Right knee", "Right ribs", 2, bend: -22)
  sketch.nerve("Right ribs", "Right ear", 4, bend: -72)
  sketch.nerve("Right ear", "Brain", 2, bend: 22)
}
