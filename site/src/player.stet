// The performance that the page is playing, and the clock that drives it.
import ./bodies { Body, Piece, Tempo }
import ./habit { Habit }
import ./performance { Performance, ticks_per_beat }
import ./point { picture_width }
import ./speaker { Speaker }
import ./taps { Cue, Holder }
import ./tick_log { Strike }
import ./voice { Sound }
import ./wiring { Id, Wiring }

pub var show = Performance(Body.twinge.original().wiring)
pub var tempo: Tempo = Body.twinge.original().tempo
pub var is_paused = false
pub var is_muted = false

// The body that's on the stage. Unlike `show`, these don't change with every tick.
pub live wiring = @show.network.wiring
pub live habit = @show.looper.habit
pub live piece = Piece { wiring: @wiring, tempo: @tempo, habit: @habit }

// How much of the latest tick has gone by, from 0 to 1. It only moves the drawing.
pub var phase = 0.0

// These two are forgotten as soon as the speaker is awake. The time is on the clock of the frames.
var has_missed_a_tick = false
var stops_waiting_at: F64? = none

// While the clock is running, a tap before this time is just behind the latest tick.
var late_until: F64? = none

const late_part_of_tick = 2.0 / 3.0

pub live has_no_sound = @has_missed_a_tick and not @is_muted

live tick_ms = 60_000.0 / F64(@tempo * ticks_per_beat)

// The clock stops while nothing is going on, so the tap that wakes it needn't wait for a tick.
task keep_time {
  run while not @is_paused

  loop {
    @late_until = none
    await until @show.is_busy()
    await play_while_busy()
  }
}

fn play_while_busy() {
  var now = await frame_with_sound()
  var due = now
  while @show.is_busy() {
    if now >= due {
      // After a stall, or in a tab that was hidden, the beat carries on and doesn't catch up.
      if now - due > @tick_ms { due = now }
      play_tick(due, @is_muted)
      @late_until = due + late_part_of_tick * @tick_ms
      due += @tick_ms
    }

    @phase = (1.0 - (due - now) / @tick_ms).clamp(0.0, 1.0)
    now = await Window.next_frame()
  }
}

const longest_wake_ms = 2000.0

// The speaker takes a moment to wake at the first tap, whose sounds would be lost without this
// wait. Later taps get no more time, so a device with no sound is held up only once.
fn frame_with_sound() -> F64 {
  loop {
    now = await Window.next_frame()
    if @is_muted or Speaker.state() != :waking { return now }

    deadline = @stops_waiting_at else (now + longest_wake_ms)
    if now >= deadline { return now }
    @stops_waiting_at = deadline
  }
}

// The speaker may wake while the clock is stopped.
task notice_waking {
  loop {
    await until @has_missed_a_tick or @stops_waiting_at is not none
    while Speaker.state() != :awake { _ = await Window.next_frame() }
    @has_missed_a_tick = false
    @stops_waiting_at = none
  }
}

// A key that's let go in another window is never reported.
task release_on_blur {
  loop {
    await Window.wait_for(["blur"])
    @show.release_all()
  }
}

// How far to one side the outermost finger is heard, out of 1.
const widest_pan = 0.6

// Moves the performance on by one tick, and sounds that tick's strikes if they can be heard.
fn play_tick(at_ms: F64, is_muted: Bool) {
  claim Performance.advance.calls.size == 1

  // A tick that isn't muted either goes to a speaker that's awake, or is noted as missed.
  claim sound_out.calls.size == if not is_muted and Speaker.state() returned :awake { 1 } else { 0 }
  claim Speaker.state() returned :awake or @has_missed_a_tick
  claim before sound_out(strikes, time) {
    last Performance.advance(_) returned played
      and identical(strikes, played.strikes)
      and identical(time, at_ms)
  }

  entry = @show.advance()
  if Speaker.state() != :awake {
    @has_missed_a_tick = true
  } else if not is_muted {
    sound_out(entry.strikes, at_ms)
  }
}

// Each strike goes to the speaker once, with the tick's time, and nothing else does.
fn sound_out(strikes: [Strike], at_ms: F64) {
  claim Speaker.play.calls.map(call => call.args.sound) == strikes.map(strike => strike.sound)
  claim before Speaker.play(_, _, time) { identical(time, at_ms) }

  for strike in strikes {
    Speaker.play(strike.sound, widest_pan * (2.0 * strike.at.x / F64(picture_width) - 1.0), at_ms)
  }
}

pub fn step(at_ms: F64) {
  @is_paused = true
  play_tick(at_ms, @is_muted)
  @phase = 0.5
}

pub fn toggle_pause() { @is_paused = not @is_paused }

pub fn resume() { @is_paused = false }

pub fn toggle_mute() { @is_muted = not @is_muted }

pub fn set_tempo(chosen: Tempo) { @tempo = chosen }

pub fn set_twitching(is_on: Bool) { @show.set_twitching(is_on) }

// Plays a sound apart from the body. Its time has long gone by, so it comes at once.
pub fn audition(sound: Sound) {
  if not @is_muted { Speaker.play(sound, 0.0, 0.0) }
}

pub fn hush() { @show.hush() }

pub fn cue(next: Cue) { @show.cue(next) }

// This goes by the event's own time, since a busy page may hear of it well afterward.
fn is_late(at_ms: F64) -> Bool {
  not @is_paused and @late_until is some(limit) and at_ms < limit
}

pub fn tap(junction: Id, at_ms: F64) { @show.tap(junction, is_late: is_late(at_ms)) }

pub fn press(holder: Holder, junction: Id, at_ms: F64) {
  @show.press(holder, junction, is_late: is_late(at_ms))
}

pub fn release(holder: Holder) { @show.release(holder) }

pub fn release_all() { @show.release_all() }

pub fn pinch(nerve: Id, stretch: Size) { @show.pinch(nerve, stretch) }

pub fn rewire(take wiring: Wiring) { @show.rewire(wiring) }

pub fn toggle_repeat() { @show.set_repeating(not @show.looper.is_going()) }

pub fn begin() { @show.begin() }

pub fn start_recording() { @show.start_recording() }

pub fn stop_recording() { @show.stop_recording() }

pub fn set_habit(take next: Habit) { @show.set_habit(next) }

pub fn load(piece: Piece) {
  @show = Performance(piece.wiring, habit: piece.habit)
  @tempo = piece.tempo
}
