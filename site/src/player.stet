// The performance that the page is playing, and the clock that drives it.
import ./performance { Cue, Holder, Performance, ticks_per_beat }
import ./tour
import ./wiring { Id }

pub const slowest_tempo = 30
pub const fastest_tempo = 200

// In beats a minute.
pub type Tempo = Int where slowest_tempo <= it <= fastest_tempo

pub var show = Performance(tour.body)
pub var tempo: Tempo = 124
pub var is_paused = false

// How much of the latest tick has gone by, from 0 to 1. It only moves the drawing.
pub var phase = 0.0

live tick_ms = 60_000.0 / F64(@tempo * ticks_per_beat)

// The clock stops while nothing is going on, so the tap that wakes it needn't wait for a tick.
task keep_time {
  run while not @is_paused and @show.is_busy()

  var now = await Window.next_frame()
  var due = now
  loop {
    if now >= due {
      // After a stall, or in a tab that was hidden, the beat carries on and doesn't catch up.
      if now - due > @tick_ms { due = now }
      play_tick()
      due += @tick_ms
    }

    @phase = (1.0 - (due - now) / @tick_ms).clamp(0.0, 1.0)
    now = await Window.next_frame()
  }
}

// A key that's let go in another window is never reported.
task release_on_blur {
  loop {
    await Window.wait_for(["blur"])
    @show.release_all()
  }
}

fn play_tick() { _ = @show.advance() }

pub fn step() {
  @is_paused = true
  play_tick()
  @phase = 0.5
}

pub fn toggle_pause() { @is_paused = not @is_paused }

pub fn set_tempo(chosen: Tempo) { @tempo = chosen }

pub fn hush() { @show.hush() }

pub fn tap(junction: Id) { @show.cue(Cue { junction }) }

pub fn press(holder: Holder, junction: Id) { @show.press(holder, junction) }

pub fn release(holder: Holder) { @show.release(holder) }

pub fn pinch(nerve: Id, stretch: Size) { @show.pinch(nerve, stretch) }
