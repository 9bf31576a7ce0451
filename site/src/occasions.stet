// What ends what. Each thing that she can be in the middle of has its lines in `make_way`. If it
// points at a part of the body, it's in `make_way_for_wiring` too. A new such thing goes here.
import ./gestures
import ./habit_edits
import ./player
import ./renaming
import ./tools
import ./undoing
import ./wiring { Wiring }

pub type Occasion =
  | picking_part
  | picking_tool
  // Record, an edit of the habit, Undo, Redo, or replacing the whole piece.
  | step
  // Clear, or going to another edition.
  | other_habit
  // A link opens on the Gift without a question. Any other link counts as another body.
  | unasked_link
  | other_tab
  | other_body

pub fn make_way(occasion: Occasion) {
  // A drag is given up, and so is a nerve that she has begun.
  if occasion is :picking_tool | :unasked_link | :other_tab | :other_body { gestures.put_down() }

  // A half-typed name. A field that goes away never says that it has been left.
  if occasion is :picking_part | :picking_tool | :step { renaming.take_name() }
  if occasion is :unasked_link | :other_body { renaming.abandon_name() }

  // A preview becomes a step. A slider that goes away never says that its slide is over.
  if occasion != :other_habit { undoing.end_preview() }

  // A take becomes a step. It also does when a preview begins, as one does for any rewiring.
  if occasion is :step | :unasked_link | :other_tab | :other_body { undoing.end_take() }

  // A junction stays picked through another tab's change, since she may be in its Name field, and
  // if that went away, the rest of her typing would drum.
  if occasion == :other_tab and tools.selection is :nerve(_) { tools.drop_selection() }
  if occasion == :other_body { tools.drop_selection() }

  if occasion is :other_habit | :other_body { habit_edits.drop_emptied_rows() }

  // After another tab's change, Undo would take back that tab's work.
  if occasion is :other_tab | :other_body { undoing.forget_steps() }
}

// Ids are used again, so nothing may go on pointing at a part that isn't in the next wiring.
pub fn make_way_for_wiring(next: Wiring) {
  is_selection_gone = match tools.selection {
    :junction(id) => not player.wiring.keeps_node(next, id)
    :nerve(id) => not player.wiring.keeps_link(next, id)
    :nothing => false
  }

  if is_selection_gone {
    renaming.abandon_name()
    tools.drop_selection()
  }

  if tools.anchor is some(id) and not player.wiring.keeps_node(next, id) { tools.set_anchor(none) }
  habit_edits.keep_emptied_rows(id => player.wiring.keeps_node(next, id))
}
