// What was heard and seen in the latest ticks, and the counts since the body was opened.
import ./curve
import ./nerve { Fate }
import ./network { Loss, Report }
import ./point { Point }
import ./voice { Sound }
import ./wiring { Id, Wiring }

pub const logged_ticks = 48

pub data Strike { junction: Id, sound: Sound, at: Point }
pub data Spark { fate: Fate, at: Point }

// What was heard and seen in one tick. It stays true when the wiring changes.
pub data Entry { tick: Int, strikes: List<Strike>, sparks: List<Spark> }

pub data Tally {
  hits: Int = 0,
  collided: Int = 0,
  dropped: Int = 0,
  loops_stopped: Int = 0,
  repeated: Int = 0,
}

pub type TickLog {
  pub readonly entries: List<Entry> = [],
  pub readonly tally: Tally = Tally {},
  // The pulses that edits have taken since the last tick, which go in the next one's entry.
  lost_in_edits: List<Spark> = [],
}

pub fn TickLog.new() -> TickLog { TickLog {} }

pub fn TickLog.latest(self, count: Size) -> List<Entry> {
  @entries[max(@entries.size - count, 0)..]
}

pub fn TickLog.add_tick(edit self, tick: Int, report: Report, wiring: Wiring) -> Entry {
  entry = Entry {
    tick,
    strikes: report.sounded.map(id => strike_of(wiring, id)),
    sparks: @lost_in_edits + report.losses.map(loss => spark_of(wiring, loss)),
  }

  @lost_in_edits.clear()
  @tally.hits += entry.strikes.size
  @tally.collided += entry.sparks.count(spark => spark.fate == :collided)
  @tally.dropped += entry.sparks.count(spark => spark.fate == :dropped)
  @entries.push(entry)
  if @entries.size > logged_ticks { _ = @entries.remove(0) }
  entry
}

// The losses' places are in `wiring`, which is as it was before the edit.
pub fn TickLog.add_edit(edit self, losses: [Loss], wiring: Wiring) {
  @lost_in_edits += losses.map(loss => spark_of(wiring, loss))
}

pub fn TickLog.forget_edits(edit self) { @lost_in_edits.clear() }

pub fn TickLog.count_repeats(edit self, taps: Size) { @tally.repeated += taps }

pub fn TickLog.count_stopped_loop(edit self) { @tally.loops_stopped += 1 }

fn strike_of(wiring: Wiring, junction: Id) -> Strike {
  node = wiring.nodes[junction]
  Strike { junction, sound: node.sound, at: node.at.point() }
}

fn spark_of(wiring: Wiring, loss: Loss) -> Spark {
  at = match loss.place {
    :at_junction(id) => wiring.nodes[id].at.point()
    :on_nerve(id, along) => {
      link = wiring.links[id]
      curve.of_link(wiring, link).at(F64(along) / F64(2 * link.crossing))
    }
  }

  Spark { fate: loss.fate, at }
}
