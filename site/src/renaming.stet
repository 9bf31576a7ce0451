// The name that she's typing for the junction that's being tuned.
import widgets/toasts
import ./naming
import ./player
import ./tools
import ./workshop

// What's in the Name field, from her first change to it until that's taken or given up.
pub var typed_name: Text? = none

// It's for the junction that's being tuned, and mustn't be left over for another.
tested claim @typed_name is none or (tools.tool == :tune and tools.selection is :junction(_))

pub fn type_name(take typed: Text) { @typed_name = typed }

pub fn abandon_name() { @typed_name = none }

// Renames the junction to what has been typed. If that's refused, it returns why.
pub fn try_name() -> Text? {
  typed = try @typed_name.take()
  :junction(id) = tools.selection else return none
  var next = player.wiring
  next.rename_node(id, naming.tidy(typed)) catch refusal {
    return "{naming.reason(refusal)} This one is still {player.wiring.nodes[id].name}."
  }

  if next != player.wiring { workshop.change(next) }
  none
}

// She has left the field, so a refusal's reason goes in a toast.
pub fn take_name() {
  if try_name() is some(why) { toasts.show(why, kind: :warning) }
}
