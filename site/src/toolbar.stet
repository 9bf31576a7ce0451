// The tools, with a line that says what the chosen one does.
import icons { Icon }
import ./player
import ./tools { Tool }
import ./undoing

fn advice() -> Text {
  match tools.tool {
    :tap if player.is_paused => "Paused. Your taps wait for Step or Resume."
    :tap if player.show.is_circling =>
      "A pulse is circling! Tap a nerve just ahead of it to pinch it out."
    :tap if player.wiring.has_twitches() and not player.show.twitches.is_on =>
      "This body can play by itself. Switch on Twitching, or tap along."
    :tap => "Tap a finger, a toe or any junction, or press its letter. Hold for a roll."
    :draw =>
      "Drag from one junction to another to grow a nerve. Start or end anywhere for a new junction."
    :tune => "Pick a junction or a nerve to tune it. Drag to move or bend it."
  }
}

pub view Toolbar() {
  <div class="toolbar">
    <div class="segmented" role="group" aria-label="Tools">
      for tool in Tool.all {
        <button aria-pressed={tools.tool == tool} on.click={tools.pick(tool)}>
          match tool {
            :tap => <Icon name={icons.pointer}/>
            :draw => <Icon name={icons.pencil}/>
            :tune => <Icon name={icons.sliders_horizontal}/>
          }
          {tool.label}
        </button>
      }
    </div>
    <p class="advice" role="status">
      if tools.tool == :draw and tools.anchor is some(id) {
        <span>
          "From "
          <bdi>{player.wiring.nodes[id].name}</bdi>
          ": end on another junction, or anywhere for a new one."
        </span>
      } else {
        {advice()}
      }
    </p>
    <div class="history">
      <button
        class="icon"
        aria-label="Undo"
        data-tip="Undo"
        disabled={not undoing.can_undo}
        on.click={undoing.undo()}
      >
        <Icon name={icons.undo_2}/>
      </button>
      <button
        class="icon"
        aria-label="Redo"
        data-tip="Redo"
        disabled={not undoing.can_redo}
        on.click={undoing.redo()}
      >
        <Icon name={icons.redo_2}/>
      </button>
    </div>
  </div>
}
