// Makes every drum sound from sine waves and noise, one sample at a time.
import math { tau }
import random
import ./voice { Note, Sound, Voice }

// Above the lowest note of the minor pentatonic scale.
const semitones = [0, 3, 5, 7, 10, 12, 15, 17, 19, 22]

// How many times higher than the lowest note this one is.
fn pitch_of(note: Note) -> F64 { 2.0.pow(F64(semitones[note - 1]) / 12.0) }

table seconds_of(voice: Voice) -> F64 {
  :click                     => 0.09
  :knock                     => 0.16
  :slap or :clap             => 0.3
  :thump or :throb or :plink => 0.55
  :ding                      => 1.1
}

fn sine(hertz: F64, time: F64) -> F64 { (tau * hertz * time).sin() }

fn decay(seconds: F64, time: F64) -> F64 { (-time / seconds).exp() }

// A drum's skin is stretched by the blow, so it starts `rise` times higher and settles.
fn skin(hertz: F64, rise: F64, settling: F64, time: F64) -> F64 {
  sine(hertz, time + rise * settling * (1.0 - decay(settling, time)))
}

// Three bursts, as from hands that don't quite meet at once, and then the room.
fn clap_loudness(time: F64) -> F64 {
  if time < 0.03 { decay(0.004, time % 0.01) } else { decay(0.05, time - 0.03) }
}

// `hiss` is the voice's filtered noise at this time.
fn sample(voice: Voice, pitch: F64, time: F64, hiss: F64) -> F64 {
  match voice {
    :thump => {
      // A little distortion adds overtones, which small speakers can play.
      boom = skin(41.25 * pitch.sqrt(), 3.5, 0.028, time) * decay(0.13, time)
      0.8 * (2.2 * boom).tanh() + 0.2 * hiss * decay(0.004, time)
    }
    :throb => {
      boom = skin(82.5 * pitch, 0.7, 0.05, time) * decay(0.14, time)
      0.6 * (1.5 * boom).tanh() + 0.2 * hiss * decay(0.01, time)
    }
    :slap => {
      0.35 * skin(130.0 * pitch.sqrt(), 0.8, 0.012, time) * decay(0.04, time)
        + 0.55 * hiss * decay(0.055, time)
    }
    :clap => 0.9 * hiss * clap_loudness(time)
    :click => (0.3 * hiss + 0.08 * sine(1760.0 * pitch, time)) * decay(0.014, time)
    :knock => {
      0.36 * sine(440.0 * pitch, time) * decay(0.028, time)
        + 0.14 * sine(1130.0 * pitch, time) * decay(0.01, time)
    }
    :plink => {
      0.32 * sine(220.0 * pitch, time) * decay(0.13, time)
        + 0.12 * sine(880.0 * pitch, time) * decay(0.025, time)
    }
    :ding => {
      0.17 * sine(440.0 * pitch, time) * decay(0.28, time)
        + 0.07 * sine(1214.0 * pitch, time) * decay(0.12, time)
        + 0.03 * sine(2376.0 * pitch, time) * decay(0.05, time)
    }
  }
}

// The band of noise that a voice uses, in hertz.
table band_of(voice: Voice) -> (F64, F64) {
  :click => (4000.0, 12000.0)
  :slap  => (700.0, 7000.0)
  :clap  => (600.0, 2200.0)
  else   => (200.0, 3000.0)
}

// White noise with what's outside a band smoothed away.
fn noise(count: Size, low: F64, high: F64, rate: F64) -> List<F64> {
  (low_step, high_step) = (1.0 - (-tau * low / rate).exp(), 1.0 - (-tau * high / rate).exp())
  var rng = random.new(1), below_high = 0.0, below_low = 0.0, samples = List<F64>()
  for _ in 0..count {
    below_high += (2.0 * rng.float() - 1.0 - below_high) * high_step
    below_low += (below_high - below_low) * low_step
    samples.push(2.0 * (below_high - below_low))
  }

  samples
}

// The samples of one hit, at `rate` a second. It fades in and out, so that its ends don't pop.
pub fn render(sound: Sound, rate: F64) -> List<F32> {
  (seconds, pitch) = (seconds_of(sound.voice), pitch_of(sound.note))
  (low, high) = band_of(sound.voice)
  hiss = noise(
    (seconds * rate).to_int_clamped(1, 1_000_000),
    low * pitch.sqrt(),
    high * pitch.sqrt(),
    rate,
  )
  List.filled_by(hiss.size, at => {
    time = F64(at) / rate
    fade = min(min(time / 0.0005, (seconds - time) / 0.03), 1.0)
    F32(fade * sample(sound.voice, pitch, time, hiss[at]).tanh())
  })
}
