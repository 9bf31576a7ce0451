// The sounds that a junction can make.
import json { Json }

pub table Voice | label: Str | color: Literal {
  ding          | "Ding"     | "#fff3a3"
  plink         | "Plink"    | "#8ef0c0"
  click         | "Click"    | "#8fe3ff"
  knock         | "Knock"    | "#9db4ff"
  clap          | "Clap"     | "#ffc46b"
  slap          | "Slap"     | "#ff9770"
  throb         | "Throb"    | "#d9a0ff"
  thump         | "Thump"    | "#ff6f9c"
}

pub Voice is Json

pub const highest_note = 10

// A step of the minor pentatonic scale, in which any two notes go together.
pub type Note = Int where 1 <= it <= highest_note

pub data Sound is Json { voice: Voice, note: Note = 5 }
