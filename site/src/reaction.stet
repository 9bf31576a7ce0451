// How the face and the drumming brain take what's being played.
import ./anatomy { Part }
import ./performance { Performance }
import ./point { Point }
import ./voice { Voice }

// How many ticks the face winces for, once a pulse has got to the brain.
const wince_ticks = 3

pub type Mood = happy | ouch | dizzy

// `snare` and `cymbal` are the ticks in which each was last hit.
pub data Reaction { mood: Mood, looks_at: Point, snare: Int?, cymbal: Int? }

fn is_on_snare(kind: Voice) -> Bool { kind is :thump | :throb | :slap | :clap }

fn last_hit(show: Performance, on_snare: Bool) -> Int? {
  show.log.entries.last_where(
    entry => entry.strikes.any(strike => is_on_snare(strike.sound.voice) == on_snare)
  )?.tick
}

pub fn to(show: Performance) -> Reaction {
  is_hurt = show.log.latest(wince_ticks).any(entry => {
    entry.strikes.any(strike => strike.junction == Part.brain.id())
  })

  last_strike = show.log.entries.last_where(entry => not entry.strikes.is_empty())?.strikes.first()
  Reaction {
    mood: if is_hurt and show.is_busy() {
      :ouch
    } else if show.is_circling {
      :dizzy
    } else {
      :happy
    },
    looks_at: last_strike?.at else Part.left_big_toe.spot().point(),
    snare: last_hit(show, true),
    cymbal: last_hit(show, false),
  }
}
