// The latest ticks as a drum chart. It's swept from left to right like a heart monitor, so a loop
// that fits its width stands still.
import ./nerve { Fate }
import ./performance { Performance, ticks_per_beat }
import ./tick_log { Entry, logged_ticks }
import ./voice { Voice }

const label_width = 64
const column_width = 7
const lane_height = 15

// There's a lane for each voice, and below those one for each way that a pulse can vanish.
const voice_lanes = Voice.all.size
const width = label_width + logged_ticks * column_width
const height = (voice_lanes + Fate.all.size) * lane_height

table label_of(fate: Fate) -> Str {
  :collided => "Collided"
  :dropped  => "Dropped"
}

// Ticks are counted from the downbeat, so that the chart's bars are those of the twitches.
fn left_of(count: Int) -> Int { label_width + count.floor_mod(logged_ticks) * column_width }

fn middle_of(lane: Int) -> Int { lane * lane_height + lane_height / 2 }

pub view Score(show: Performance) {
  <section class="score" aria-label="Score">
    <svg viewBox="0 0 {width} {height}" role="img" aria-label="A chart of the last three bars">
      <Staff/>
      if show.log.entries.last() is some(entry) {
        <rect
          class="playhead"
          x={left_of(entry.tick - show.twitches.downbeat)}
          width={column_width}
          height={height}
        />
      }
      for entry in show.log.entries key entry.tick {
        <Column entry={entry} left={left_of(entry.tick - show.twitches.downbeat)}/>
      }
    </svg>
    <p class="tally">
      <span>{show.log.tally.hits.with_noun("hit", "hits")}</span>
      <span>{show.log.tally.collided.with_noun("collision", "collisions")}</span>
      <span>"{show.log.tally.dropped.with_commas()} dropped"</span>
    </p>
  </section>
}

view Staff() {
  for beat in 0..logged_ticks / ticks_per_beat {
    <rect
      class="beat"
      class.downbeat={beat % 4 == 0}
      x={left_of(beat * ticks_per_beat)}
      width={ticks_per_beat * column_width - 1}
      height={height}
      rx="3"
    />
  }
  for lane, kind in Voice.all key lane {
    <text y={middle_of(lane)} style.color={kind.color}>{kind.label}</text>
  }
  for fate in Fate.all {
    <text class="lost" y={middle_of(voice_lanes + Int(fate))}>{label_of(fate)}</text>
  }
}

view Column(entry: Entry, left: Int) {
  <g class="column" transform="translate({left} 0)">
    for kind in Voice.all {
      if entry.strikes.any(strike => strike.sound.voice == kind) {
        <rect
          class="note"
          y={middle_of(Int(kind)) - 5}
          width="6"
          height="11"
          rx="3"
          style.color={kind.color}
        />
      }
    }
    for fate in Fate.all {
      if entry.sparks.any(spark => spark.fate == fate) {
        <path
          class={fate.name}
          d="M 0.5 {middle_of(voice_lanes + Int(fate)) - 3} l 5 6 m 0 -6 l -5 6"
        />
      }
    }
  </g>
}
