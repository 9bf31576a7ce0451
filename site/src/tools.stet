// The tool that she's using, and the parts of the body that she has picked with it.
import ./occasions
import ./wiring { Id }

pub table Tool | label: Str {
  tap          | "Tap"
  draw         | "Draw"
  tune         | "Tune"
}

pub type Selection = junction(Id) | nerve(Id) | nothing

pub var tool = Tool.tap
pub var selection = Selection.nothing

// The junction that the next nerve will start from.
pub var anchor: Id? = none

pub fn pick(chosen: Tool) {
  occasions.make_way(:picking_tool)
  @tool = chosen
}

pub fn select(chosen: Selection) {
  occasions.make_way(:picking_part)
  @selection = chosen
}

// Unlike her picking nothing, this ends nothing else.
pub fn drop_selection() { @selection = :nothing }

pub fn is_tuning(part: Selection) -> Bool { @tool == :tune and @selection == part }

pub fn set_anchor(junction: Id?) { @anchor = junction }
