// The bodies that a person can choose from, as they are before she changes them.
import json { Json }
import ./anatomy { Part }
import ./grooves
import ./habit { Habit }
import ./tour
import ./wiring { Wiring }

pub const slowest_tempo = 30
pub const fastest_tempo = 200

// In beats a minute.
pub type Tempo = Int where slowest_tempo <= it <= fastest_tempo

// All that's saved of a body.
pub data Piece { wiring: Wiring, tempo: Tempo, habit: Habit = Habit() } where habit.fits(wiring)

pub Piece is Json

pub table Body | label: Str    | blurb: Str {
  twinge       | "Twinge"      | "Each limb shows off one of the rules."
  jitterbug    | "Jitterbug"   | "Four twitches, thinned into a groove by nerves that need their rest."
  butterflies  | "Butterflies" | "Five loops drift in and out of step. Pinch them out, and tap them back in."
  crossfire    | "Crossfire"   | "Every nerve is two-way, so each tap floods the body until it meets another."
  blank        | "Blank"       | "This one came with no nerves at all. Choose Draw, and grow your own."
  gift         | "Gift"        | "Someone sent you this one. Tap around to wake it up."
}

pub Body is Json

const jitterbug = grooves.jitterbug()
const butterflies = grooves.butterflies()
const crossfire = grooves.crossfire()

pub fn Body.original(self) -> Piece {
  match self {
    :twinge => Piece { wiring: tour.body, tempo: 124 }
    :jitterbug => Piece { wiring: jitterbug, tempo: 104 }
    :butterflies => Piece { wiring: butterflies, tempo: 116 }
    :crossfire => Piece { wiring: crossfire, tempo: 132 }
    :blank | :gift => Piece { wiring: Wiring(), tempo: 120 }
  }
}

// What gets tapped when a body is chosen, to set its loops going.
pub fn Body.opening(self) -> List<Part> {
  if self != :butterflies { return [] }

  [:left_thumb, :right_thumb, :left_big_toe, :left_second_toe, :right_second_toe]
}
