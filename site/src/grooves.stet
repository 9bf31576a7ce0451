// Bodies that play by themselves.
import math { tau }
import ./nerve { Crossing }
import ./point { Point }
import ./sketch { Sketch }
import ./voice { Note, Voice }
import ./wiring { Wiring }

// The feet keep a backbeat, and each hand's twitch is thinned out by nerves that need their rest.
pub fn jitterbug() -> Wiring {
  var sketch = Sketch()
  add_backbeat(edit sketch)
  add_hat_hand(edit sketch)
  add_tune_hand(edit sketch)
  sketch.junction("Heart", 500, 402, :ding, 6)
  sketch.trigger("Heart", needs: 2, window: 1, rest: 4)
  sketch.nerve("Left hip", "Heart", 4, bend: -20)
  sketch.nerve("Left shoulder", "Heart", 2, bend: 14)
  sketch.nerve("Right shoulder", "Heart", 2, bend: -14)
  sketch.nerve("Right hip", "Throat", 4, rest: 8, bend: 40)
  sketch.nerve("Heart", "Throat", 2)
  sketch.nerve("Throat", "Brain", 4, bend: -98)
  sketch.sound("Brain", :clap, 6)
  sketch.wiring
}

fn add_backbeat(edit sketch: Sketch) {
  sketch.junction("Left hip", 420, 610, :thump, 4)
  sketch.junction("Right hip", 580, 610, :slap, 6)
  sketch.junction("Throat", 500, 290, :click, 9)
  sketch.twitch("Left second toe", 16)
  sketch.nerve("Left second toe", "Left hip", 4, bend: 120)
  sketch.nerve("Left second toe", "Left hip", 10, bend: 142)
  sketch.nerve("Left second toe", "Left hip", 14, bend: 164)
  sketch.nerve("Left big toe", "Left hip", 2, bend: 104)
  sketch.twitch("Right second toe", 8)
  sketch.sound("Right second toe", :click, 2)
  sketch.nerve("Right second toe", "Right hip", 8, bend: -130)
  sketch.nerve("Right big toe", "Right hip", 2, bend: -104)
  for (toe, crossing) in [("little", 2), ("third", 3)] {
    sketch.nerve("Left {toe} toe", "Left big toe", crossing, bend: 80)
    sketch.nerve("Right {toe} toe", "Right big toe", crossing, bend: -80)
  }
}

fn add_hat_hand(edit sketch: Sketch) {
  sketch.junction("Left palm", 160, 268, :plink, 1)
  sketch.junction("Left elbow", 262, 372, :plink, 4)
  sketch.junction("Left shoulder", 388, 335, :throb, 3)
  sketch.twitch("Left pointer", 2)
  sketch.sound("Left pointer", :click, 7)
  sketch.nerve("Left pointer", "Left palm", 2, rest: 5)
  for finger in ["Left pinky", "Left long finger", "Left thumb"] {
    sketch.nerve(finger, "Left palm", 1)
  }

  sketch.nerve("Left palm", "Left elbow", 3, rest: 7, bend: 10)
  sketch.nerve("Left elbow", "Left shoulder", 3, bend: 8)
}

fn add_tune_hand(edit sketch: Sketch) {
  sketch.junction("Right palm", 840, 268, :plink, 6)
  sketch.junction("Right elbow", 738, 372, :plink, 7)
  sketch.junction("Right shoulder", 612, 335, :plink, 9)
  sketch.twitch("Right pointer", 4)
  sketch.sound("Right pointer", :click, 10)
  sketch.nerve("Right pointer", "Right palm", 3, rest: 7, bend: 12)
  sketch.nerve("Right pointer", "Right palm", 6, rest: 15, bend: -12)
  for finger in ["Right pinky", "Right long finger", "Right thumb"] {
    sketch.nerve(finger, "Right palm", 1)
  }

  sketch.nerve("Right palm", "Right elbow", 3, rest: 5, bend: -10)
  sketch.nerve("Right elbow", "Right shoulder", 2, rest: 9, bend: -8)
}

// A junction of a ring, and how many ticks it is from there to the next.
data Bead { voice: Voice, note: Note, ticks: Crossing }

// A one-way loop that runs clockwise from its top. Its junctions are "`name` 1", "`name` 2" and so
// on.
fn add_ring(edit sketch: Sketch, name: Str, center: Point, radius: F64, beads: [Bead]) {
  turn = tau / F64(beads.size)
  for at, bead in beads {
    angle = turn * F64(at)
    spot = Point {
      x: center.x + radius * angle.sin(),
      y: center.y - radius * angle.cos(),
    }.nearest_spot()

    sketch.junction("{name} {at + 1}", spot.x, spot.y, bead.voice, bead.note)
  }

  bulge = (radius * (1.0 - (turn / 2.0).cos())).round().to_int_clamped(0, 100)
  for at, bead in beads {
    sketch.nerve("{name} {at + 1}", "{name} {(at + 1) % beads.size + 1}", bead.ticks, bend: -bulge)
  }
}

fn bead(kind: Voice, note: Note, ticks: Crossing) -> Bead { Bead { voice: kind, note, ticks } }

// Five loops of different lengths drift in and out of step, and the heart hears when the hands
// agree.
pub fn butterflies() -> Wiring {
  var sketch = Sketch()
  add_ring(edit sketch, "Belly", Point { x: 500.0, y: 570.0 }, 100.0, [
    bead(:thump, 4, 4), bead(:click, 6, 2), bead(:thump, 6, 2), bead(:slap, 4, 4),
    bead(:click, 6, 2), bead(:click, 9, 2),
  ])
  add_ring(edit sketch, "Left hand", Point { x: 152.0, y: 252.0 }, 50.0, [
    bead(:plink, 6, 2), bead(:plink, 4, 4), bead(:plink, 7, 6),
  ])
  add_ring(edit sketch, "Right hand", Point { x: 848.0, y: 252.0 }, 50.0, [
    bead(:ding, 4, 6), bead(:plink, 9, 4), bead(:plink, 8, 10),
  ])
  add_ring(edit sketch, "Left foot", Point { x: 150.0, y: 650.0 }, 62.0, [
    bead(:throb, 1, 6), bead(:throb, 4, 10), bead(:throb, 3, 8),
  ])
  add_ring(edit sketch, "Right foot", Point { x: 850.0, y: 650.0 }, 62.0, [
    bead(:knock, 6, 3), bead(:knock, 4, 3), bead(:click, 3, 8),
  ])
  for side in ["Left", "Right"] {
    for finger in ["pinky", "long finger", "pointer", "thumb"] {
      sketch.nerve("{side} {finger}", "{side} hand 1", 2)
    }

    for toe in ["little", "third", "second"] {
      sketch.nerve("{side} {toe} toe", "{side} foot 1", 2)
    }
  }

  sketch.junction("Heart", 500, 402, :ding, 8)
  sketch.trigger("Heart", needs: 2, window: 3)
  sketch.nerve("Left hand 2", "Heart", 4, bend: 30)
  sketch.nerve("Right hand 3", "Heart", 4, bend: -30)
  sketch.junction("Throat", 500, 290, :click, 9)
  sketch.nerve("Heart", "Throat", 2)
  sketch.nerve("Throat", "Brain", 2, bend: -98)
  sketch.nerve("Left big toe", "Belly 5", 2, bend: 126)
  sketch.nerve("Right big toe", "Belly 3", 2, bend: -126)
  sketch.wiring
}

// Every nerve is two-way, so one tap floods the whole body, and two floods cancel where they meet.
pub fn crossfire() -> Wiring {
  var sketch = Sketch()
  sketch.junction("Throat", 500, 290, :click, 8)
  sketch.junction("Heart", 500, 402, :thump, 3)
  sketch.junction("Tailbone", 500, 620, :clap)
  sketch.nerve("Throat", "Brain", 2, bend: -98, is_two_way: true)
  sketch.nerve("Heart", "Throat", 2, is_two_way: true)
  sketch.nerve("Heart", "Tailbone", 8, is_two_way: true)
  add_two_way_side(edit sketch, "Left", -1)
  add_two_way_side(edit sketch, "Right", 1)
  sketch.twitch("Left pinky", 16)
  sketch.twitch("Right big toe", 20)
  sketch.wiring
}

// `outward` is -1 for the left side and 1 for the right.
fn add_two_way_side(edit sketch: Sketch, side: Str, outward: Int) {
  sketch.junction("{side} palm", 500 + outward * 340, 268, :click, 5 + outward)
  sketch.junction("{side} elbow", 500 + outward * 238, 372, :throb, 7 + outward)
  sketch.junction("{side} knee", 500 + outward * 190, 705, :throb, 3 + outward)
  sketch.junction("{side} sole", 500 + outward * 340, 640, :thump, 6 + outward)
  sketch.nerve("{side} palm", "{side} elbow", 4, bend: -10 * outward, is_two_way: true)
  sketch.nerve("{side} elbow", "Heart", 6, bend: 20 * outward, is_two_way: true)
  sketch.nerve("{side} sole", "{side} knee", 4, bend: -20 * outward, is_two_way: true)
  sketch.nerve("{side} knee", "Tailbone", 6, bend: -10 * outward, is_two_way: true)
  for at, finger in ["pinky", "long finger", "pointer", "thumb"] {
    sketch.nerve("{side} {finger}", "{side} palm", 2 * at + 2, is_two_way: true)
  }

  for at, toe in ["big", "second", "third", "little"] {
    sketch.nerve("{side} {toe} toe", "{side} sole", 2 * at + 2, is_two_way: true)
  }
}
