const rate = 22_050.0

fn peak(samples: [F32]) -> F64 { samples.map(level => F64(level).abs()).max() else 0.0 }

// Counts the waves between 0.2 and 0.4 seconds, when the overtones have died away.
fn hertz(sound: Sound) -> Int {
  part = render(sound, rate)[4410..8820]
  5 * List
    .filled_by(part.size - 1, at => part[at] < 0.0 and part[at + 1] >= 0.0)
    .count(rises => rises)
}

test "every sound can be heard at once, doesn't clip, and starts and ends in silence" {
  for kind in Voice.all {
    for note in [1, 10] {
      samples = render(Sound { voice: kind, note }, rate)
      expect peak(samples[..441]) > 0.12 and peak(samples) < 0.95
      expect samples[0] == 0.0 and peak(samples[samples.size - 5..]) < 0.001
    }
  }
}

test "the notes are those of A minor pentatonic" {
  for (note, expected) in [(1, 220), (2, 262), (4, 330), (6, 440), (10, 784)] {
    expect (hertz(Sound { voice: :plink, note }) - expected).abs() <= 5
  }
}

test "a thump is lower than a throb, which is lower than a plink" {
  expect hertz(Sound { voice: :thump })
    < hertz(Sound { voice: :throb })
    < hertz(Sound { voice: :plink })
}
