// Whether the junctions that twitch are doing so, and the bar that they all keep.
import ./habit { slots_per_bar }
import ./wiring { Id, Wiring }

// How far through a bar a tick is.
pub type PlaceInBar = Int where 0 <= it < slots_per_bar

pub type Twitches {
  // The Twitching switch.
  pub readonly is_on: Bool = false,
  // The tick that every twitch counts from. A bar begins there, and every 16 ticks after.
  pub readonly downbeat: Int = 0,
}

pub fn Twitches.new() -> Twitches { Twitches {} }

pub fn Twitches.switch(edit self, is_on: Bool) { @is_on = is_on }

// Switches them on, with a bar that begins at the tick `now`.
pub fn Twitches.begin(edit self, now: Int) { self = Twitches { is_on: true, downbeat: now } }

// Moves their bar back, if it has to, so that the tick `now` has the same place in it as this slot.
pub fn Twitches.fall_in(edit self, now: Int, slot: Size) {
  @downbeat -= (slot - (now - @downbeat)).floor_mod(slots_per_bar)
}

pub fn Twitches.are_playing(self, wiring: Wiring) -> Bool {
  claim result == is_twitching(self, wiring)

  @is_on and wiring.has_twitches()
}

// Whether the body is twitching.
pub spec fn is_twitching(twitches: Twitches, wiring: Wiring) -> Bool {
  opaque
  twitches.is_on and any _, node in wiring.nodes { node.twitch > 0 }
}

// Where a habit would join them, if it were started at the tick `now`. That's none if the body
// isn't twitching.
pub fn Twitches.place(self, wiring: Wiring, now: Int) -> PlaceInBar? {
  require @downbeat <= now
  claim result == joining(self, wiring, now)

  if not @are_playing(wiring) { return none }
  (now - @downbeat) % slots_per_bar
}

pub spec fn joining(twitches: Twitches, wiring: Wiring, now: Int) -> Int? {
  if is_twitching(twitches, wiring) { place_in_bar(twitches, now) } else { none }
}

pub spec fn place_in_bar(twitches: Twitches, now: Int) -> Int { (now - twitches.downbeat) % 16 }

// The junctions that twitch in the tick `now`.
pub fn Twitches.due(self, wiring: Wiring, now: Int) -> List<Id> {
  claim every id: Id {
    result.count(tap => tap == id) == taps_at(self, wiring, id, now)
  }

  var due = List<Id>()
  for id, node in wiring.nodes {
    if @is_on and node.twitch > 0 and (now - @downbeat) % node.twitch == 0 { due.push(id) }
  }

  due
}

// How many taps a junction gets from its own twitch in the tick `now`.
pub spec fn taps_at(twitches: Twitches, wiring: Wiring, junction: Id, now: Int) -> Int {
  gap = wiring.nodes.get(junction)?.twitch else 0
  if twitches.is_on and gap > 0 and (now - twitches.downbeat) % gap == 0 { 1 } else { 0 }
}
