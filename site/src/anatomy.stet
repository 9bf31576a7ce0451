// The junctions that every body has: its fingers, its toes and its brain. Left and right are as
// they're seen on the screen.
import ./point { Spot }

pub table Part     | label: Str          | key: Str | x: Int | y: Int {
  left_pinky       | "Left pinky"        | "q"      | 46     | 196
  left_middle      | "Left long finger"  | "w"      | 92     | 122
  left_index       | "Left pointer"      | "e"      | 176    | 104
  left_thumb       | "Left thumb"        | "r"      | 268    | 190
  right_thumb      | "Right thumb"       | "u"      | 732    | 190
  right_index      | "Right pointer"     | "i"      | 824    | 104
  right_middle     | "Right long finger" | "o"      | 908    | 122
  right_pinky      | "Right pinky"       | "p"      | 954    | 196
  left_little_toe  | "Left little toe"   | "a"      | 44     | 572
  left_third_toe   | "Left third toe"    | "s"      | 82     | 512
  left_second_toe  | "Left second toe"   | "d"      | 148    | 484
  left_big_toe     | "Left big toe"      | "f"      | 232    | 502
  right_big_toe    | "Right big toe"     | "h"      | 768    | 502
  right_second_toe | "Right second toe"  | "j"      | 852    | 484
  right_third_toe  | "Right third toe"   | "k"      | 918    | 512
  right_little_toe | "Right little toe"  | "l"      | 956    | 572
  brain            | "Brain"             | ""       | 500    | 108
}

// The parts are a wiring's first junctions, in the order above.
pub const part_count = 17

pub fn Part.id(self) -> Int { Int(self) }

pub fn Part.spot(self) -> Spot { Spot { x: @x, y: @y } }

pub fn part_at(id: Int) -> Part? { Part.all.get(id) }

// Whether a junction is a finger or a toe.
pub fn is_tip(id: Int) -> Bool { id < Part.brain.id() }

pub fn part_for_key(key: Str) -> Part? {
  Part.all.first_where(part => part != :brain and part.key.equals_no_case_ascii(key))
}

expect Part.all.size == part_count
expect part_for_key("F") == Part.left_big_toe
expect part_for_key("") is none
