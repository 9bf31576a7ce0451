// The habit's taps, with a row for each junction that has any or that she has emptied, and a cell
// for each slot.
import extra/data_table/cells { Cell }
import ./habit { slots_per_bar }
import ./habit_edits
import ./performance { ticks_per_beat }
import ./player
import ./wiring { Id }

const lines_per_page = 4

live junctions = player.wiring.nodes.keys()
  .filter(id => player.habit.rows.has(id) or habit_edits.emptied_rows.has(id))
  .sorted()

live slot_count = player.habit.slot_count()
live no_taps = List.filled(@slot_count, false)

// Tab stops at just one cell, which is the last that had the focus, if that's still there.
var focused_junction: Id = 0
var focused_slot: Size = 0

live stop_junction = if @junctions.has(@focused_junction) {
  @focused_junction
} else {
  @junctions.first()
}

fn cell_id(junction: Id, slot: Size) -> HtmlName { "cell-{junction}-{slot}" }

fn move_focus(junction: Id, slot: Size, event: KeyEvent) {
  // Shift and an arrow move what's being tuned.
  if event.shift or event.alt { return }

  move = cells.move_for(event.key, event.ctrl or event.meta, false) else return
  line = @junctions.find(junction) else return
  last = Cell { line: @junctions.size - 1, column: @slot_count - 1 }
  next = Cell { line, column: slot }.after(move, last, lines_per_page)
  event.prevent_default()
  Window.focus(cell_id(@junctions[next.line], next.column))
}

// Some browsers don't give a button the focus when it's clicked.
fn switch_cell(junction: Id, slot: Size) {
  habit_edits.switch_cell(junction, slot)
  Window.focus(cell_id(junction, slot))
}

pub view HabitGrid() {
  <div class="taps" tabindex="-1">
    <div class="scroller">
      <div class="sheet" style.--slots={@slot_count}>
        <Ruler/>
        <div role="grid" aria-label="The habit's taps">
          for junction in @junctions {
            node = player.wiring.nodes.get(junction) else continue
            <Row
              junction={junction}
              name={node.name}
              slots={player.habit.rows.get(junction) else @no_taps}
              stop={if @stop_junction == junction { @focused_slot % @slot_count } else { none }}
              style.color={node.sound.voice.color}
            />
          }
        </div>
        <Playhead/>
      </div>
      <Signs/>
    </div>
    if player.habit.is_empty() {
      <p class="muted">"No taps yet. Press Record, then drum on the body."</p>
    }
  </div>
}

// The style sheet shows each of these only while something is out of view that way.
view Signs() {
  <div class="signs" aria-hidden="true">
    <span class="earlier">"← More slots"</span>
    <span class="rows">
      <span class="above">"↑"</span>
      <span>"More rows"</span>
      <span class="below">"↓"</span>
    </span>
    <span class="later">"More slots →"</span>
  </div>
}

view Ruler() {
  <div class="ruler" aria-hidden="true">
    for slot in 0..@slot_count by ticks_per_beat {
      <span class.downbeat={slot % slots_per_bar == 0}>"{slot + 1}"</span>
    }
  </div>
}

view Playhead() {
  if player.show.looper.playing is some(slot) {
    <div class="playing" data-slot={slot + 1} style.--slot={slot}></div>
  }
}

view Row(junction: Id, name: Str, slots: [Bool], stop: Size?, ...div) {
  <div class="line" role="row" ...>
    <div class="name" role="rowheader">{name}</div>
    for slot, is_on in slots key slot {
      <div role="gridcell">
        <button
          id={cell_id(junction, slot)}
          class="plain cell"
          class.beat={slot % ticks_per_beat == 0}
          aria-label="{name}, slot {slot + 1}"
          aria-pressed={is_on}
          tabindex={if stop == slot { 0 } else { -1 }}
          on.focus={(@focused_junction, @focused_slot) = (junction, slot)}
          on.keydown={move_focus(junction, slot, event)}
          on.click={switch_cell(junction, slot)}
        ></button>
      </div>
    }
  </div>
}
