// The controls for time: pausing, stepping, hushing, the tempo and muting.
import icons { Icon }
import ./bodies
import ./player

pub view Transport() {
  <div class="transport">
    if player.wiring.has_twitches() {
      <label class="twitching">
        <input
          type="checkbox"
          role="switch"
          checked={player.show.twitches.is_on}
          on.change={player.set_twitching(checked)}
        />
        "Twitching"
      </label>
    }
    <button class="pause" class.primary={player.is_paused} on.click={player.toggle_pause()}>
      <Icon name={if player.is_paused { icons.play } else { icons.pause }}/>
      if player.is_paused { "Resume" } else { "Pause" }
    </button>
    <button on.click={player.step(event.time_stamp)}>
      <Icon name={icons.step_forward}/>"Step"
    </button>
    <button on.click={player.hush()}><Icon name={icons.square}/>"Hush"</button>
    <label class="tempo">
      <input
        type="range"
        aria-label="Tempo"
        min={bodies.slowest_tempo}
        max={bodies.fastest_tempo}
        value={player.tempo}
        on.input={player.set_tempo(value)}
      />
      <span>"{player.tempo} bpm"</span>
    </label>
    <button
      class="icon"
      aria-label="Mute"
      aria-pressed={player.is_muted}
      on.click={player.toggle_mute()}
    >
      <Icon name={if player.is_muted { icons.volume_x } else { icons.volume_2 }}/>
    </button>
  </div>
}
