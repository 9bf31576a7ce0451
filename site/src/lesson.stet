// Things to try on the first body, each of which shows one rule.
import json { Json }
import ./anatomy { Part }
import ./performance { Performance }
import ./taps { Cue, roll_gap }
import ./tour
import ./wiring { Link, Wiring }

pub table Lesson | title: Str {
  stub           | "Stub a toe"
  drop           | "Drop some beats"
  collide        | "Crash two pulses"
  agree          | "Make the heart thump"
  circle         | "Start a loop"
  cancel         | "Cancel the loop"
  grow           | "Grow a nerve"
  repeat         | "Give it a habit"
}

pub Lesson is Json

pub fn Lesson.hint(self) -> Str {
  match self {
    :stub => "Tap the left big toe, F. A quick nerve slaps the brain at once, and a slow one throbs up after it."
    :drop => "Hold down Q, W or E. A nerve turns red while it rests, and drops any pulse that comes too soon. Each of those fingers makes its own pattern."
    :collide => "Tap one thumb, R, and straight away the other, U. Their pulses meet head-on between the shoulders, and both vanish."
    :agree => "The heart needs two pulses within three ticks. Tap both thumbs, R and U, together. With a mouse, pause first, tap them, and resume."
    :circle =>
      "Tap the right big toe, H. Its pulse circles the belly, and keeps the beat while you play."
    :cancel => "While the loop plays, tap the right little toe, L, just after its clap. That sends a pulse round the wrong way to meet it. Or tap the nerve just ahead of the pulse."
    :grow => "Choose Draw, and drag from one junction to another. Then tap its start. Draw a nerve back again, and you have a loop of your own."
    :repeat => "Press Record, or 8, and drum a few taps. They come round again and again, and you can add more on top. Switch Record off to play along, and Repeat off to stop."
  }
}

// What to tap, which the picture points at.
pub fn Lesson.parts(self) -> List<Part> {
  match self {
    :stub => [:left_big_toe]
    :drop => [:left_index]
    :collide | :agree => [:left_thumb, :right_thumb]
    :circle => [:right_big_toe]
    :cancel => [:right_little_toe]
    :grow | :repeat => []
  }
}

fn tap(part: Part, delay: Size) -> Cue { Cue { junction: part.id(), delay } }

// The taps that "Show me" plays. It never changes her wiring or her habit, so two lessons have
// none.
pub fn Lesson.demo(self) -> List<Cue> {
  match self {
    :stub => [tap(:left_big_toe, 0)]
    :drop => List.filled_by(18, beat => tap(:left_index, beat * roll_gap))
    :collide => [tap(:left_thumb, 0), tap(:right_thumb, 4)]
    :agree => [tap(:left_thumb, 0), tap(:right_thumb, 0)]
    :circle => [tap(:right_big_toe, 0)]
    :cancel => [tap(:right_big_toe, 0), tap(:right_little_toe, 32)]
    :grow | :repeat => []
  }
}

// Whether it has just been done.
pub fn Lesson.is_met(self, show: Performance) -> Bool {
  network = show.network
  match self {
    :stub => network.junctions[Part.left_big_toe.id()].has_fired
    :drop => show.log.tally.dropped > 0
    :collide => show.log.tally.collided > 0
    :agree =>
      network.junctions.any((_, junction) => junction.has_fired and junction.trigger.needs > 1)
    :circle => show.is_circling
    :cancel => show.log.tally.loops_stopped > 0
    :grow => network.wiring.links.any((id, link) => network.nerves[id].has_pulse() and is_new(link))
    :repeat => show.log.tally.repeated > 0
  }
}

fn is_new(link: Link) -> Bool {
  not tour.body.links.any((_, other) => other.touches(link.from) and other.touches(link.to))
}

// The body may have been rewired, so a demo is tried out before it's offered.
pub fn Lesson.can_be_shown(self, plan: Wiring) -> Bool {
  var show = Performance(plan)
  for cue in @demo() { show.cue(cue) }
  for _ in 0..64 {
    _ = show.advance()
    if @is_met(show) { return true }
  }

  false
}

test "each demo does what its lesson says, and none is met before it's played" {
  for lesson in Lesson.all {
    expect lesson.can_be_shown(tour.body) == (lesson is not (:grow | :repeat))
    expect not lesson.is_met(Performance(copy tour.body))
  }
}
