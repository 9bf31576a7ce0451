import test_tabs { BrowserTab, css, open_tab, wait }
import ./helpers {
  Ear, drag_through, nerves_named, paused_on, point_to, poke, pulse_count, steps, undo_all,
}
import ./speaker { Speaker }

with test_tabs, Speaker = Ear {}

fn open_to_draw() -> BrowserTab {
  tab = open_tab("/")
  tab.click("Draw")
  tab
}

test "a drag between two junctions grows a nerve, which Undo and Redo take and give back" {
  tab = open_to_draw()
  drag_through(tab, [(268.0, 190.0), (732.0, 190.0)])
  expect tab.count(css("[data-name='Left thumb → Right thumb'] .stretch")) == 8
  expect pulse_count(tab) == 0
  tab.click("Undo")
  expect nerves_named(tab, "Left thumb → Right thumb") == 0 and tab.is_disabled("Undo")
  tab.click("Redo")
  expect nerves_named(tab, "Left thumb → Right thumb") == 1 and tab.is_disabled("Redo")
}

test "a loop drawn in empty space keeps a pulse circling, until a well-timed tap" {
  tab = open_to_draw()
  drag_through(tab, [(40.0, 400.0), (280.0, 440.0)])
  drag_through(tab, [(280.0, 440.0), (160.0, 340.0), (40.0, 400.0)])
  tab.click("Tap")
  tab.click("Pause")
  poke(tab, 40.0, 400.0)

  // The loop takes 4 ticks out and 5 back. This pinches the way back long before the pulse comes.
  poke(tab, 160.0, 340.0)
  steps(tab, 10)
  expect pulse_count(tab) == 1 and tab.count(css(".face.dizzy")) == 1
  steps(tab, 4)
  poke(tab, 160.0, 340.0)
  steps(tab, 2)
  expect pulse_count(tab) == 0
}

test "a loop between two toes can be pinched out" {
  set_time_limit(120s)
  tab = open_to_draw()
  drag_through(tab, [(82.0, 512.0), (148.0, 484.0)])
  drag_through(tab, [(148.0, 484.0), (82.0, 512.0)])
  tab.click("Tap")
  tab.press("s")
  wait(4s)
  expect tab.has_text(css(".advice"), "A pulse is circling!")
  poke(tab, 115.0, 498.0)
  wait(4s)
  expect pulse_count(tab) == 0
}

test "two clicks make a nerve too, and a second click on the same junction gives up" {
  tab = open_to_draw()
  poke(tab, 268.0, 190.0)
  expect tab.has_text(css(".advice"), "From Left thumb:")
  poke(tab, 268.0, 190.0)
  expect tab.has_text(css(".advice"), "Drag from") and tab.is_disabled("Undo")
  poke(tab, 232.0, 502.0)
  poke(tab, 268.0, 190.0)
  expect nerves_named(tab, "Left big toe → Left thumb") == 1
}

test "a nerve can be drawn with the keyboard alone" {
  tab = open_to_draw()
  tab.press_in("Heart", "enter")
  tab.press_in("Brain", "space")
  expect nerves_named(tab, "Heart → Brain") == 1
}

test "a drag that's interrupted, or that ends off the picture, leaves nothing" {
  tab = open_to_draw()
  tab.finger_down(css(".stage"), 268.0, 190.0)
  tab.finger_move(css(".stage"), 732.0, 190.0)
  expect tab.count(css(".draft")) == 1
  tab.cancel_touch()
  drag_through(tab, [(268.0, 190.0), (500.0, 830.0)])
  expect tab.count(css(".draft")) == 0 and tab.is_disabled("Undo")
}

test "undoing the junction that a nerve was to start from lets go of it" {
  tab = open_to_draw()
  poke(tab, 40.0, 400.0)
  expect tab.has_text(css(".advice"), "From Junction")
  tab.click("Undo")
  point_to(tab, 100.0, 400.0)
  expect tab.has_text(css(".advice"), "Drag from") and tab.count(css(".draft")) == 0
}

test "drawing doesn't stop a loop that's playing" {
  tab = open_to_draw()
  tab.press("h")
  wait(1s)
  drag_through(tab, [(268.0, 190.0), (732.0, 190.0)])
  wait(3s)
  expect pulse_count(tab) == 1
}

test "a second finger doesn't disturb the nerve that the first is drawing" {
  tab = open_to_draw()
  tab.finger_down(css(".stage"), 268.0, 190.0, finger: 1)
  tab.finger_down(css(".stage"), 500.0, 600.0, finger: 2)
  tab.finger_move(css(".stage"), 500.0, 700.0, finger: 2)
  tab.finger_up(finger: 2)
  tab.finger_move(css(".stage"), 732.0, 190.0, finger: 1)
  tab.finger_up(finger: 1)
  expect tab.count(css("[data-name='Left thumb → Right thumb'] .stretch")) == 8
  tab.click("Undo")
  expect tab.is_disabled("Undo")
}

type Pointer = mouse | finger

fn drag_by(tab: BrowserTab, pointer: Pointer, points: [(F64, F64)]) {
  if pointer == :mouse { return drag_through(tab, points) }

  tab.finger_down(css(".stage"), points[0].0, points[0].1)
  for (x, y) in points[1..] { tab.finger_move(css(".stage"), x, y) }
  tab.finger_up()
}

fn has_just(tab: BrowserTab, nerve: Str) -> Bool {
  tab.count(css(".nerve")) == 1 and nerves_named(tab, nerve) == 1
}

const toe = (232.0, 502.0)
const brain = (500.0, 108.0)
const chest = (500.0, 402.0)
const belly = (500.0, 600.0)

test "after a click has made a junction, a drag still draws from where she pressed" {
  set_time_limit(120s)
  tab = paused_on("Blank")
  tab.click("Draw")
  pointer = each(Pointer.mouse, Pointer.finger)
  (start, finish, nerve) = each(
    (toe, chest, "Left big toe → Junction 18"),
    (toe, brain, "Left big toe → Brain"),
    (belly, brain, "Junction 19 → Brain"),
    (chest, brain, "Junction 18 → Brain"),
  )
  drag_by(tab, pointer, [chest])
  drag_by(tab, pointer, [start, finish])
  expect has_just(tab, nerve)
}

// How much of the picture one of the screen's pixels covers.
fn pixel_in(tab: BrowserTab) -> F64 {
  box = tab.bounding_box(css(".stage"))
  max(1000.0 / box.width, 800.0 / box.height)
}

test "on a phone, a second touch that slips 6 pixels still ends the nerve" {
  tab = open_to_draw()
  tab.resize(390, 800)
  nerves = tab.count(css(".nerve"))
  drag_by(tab, :finger, [chest])
  drag_by(tab, :finger, [brain, (brain.0 + 6.0 * pixel_in(tab), brain.1)])
  expect tab.count(css(".nerve")) == nerves + 1 and nerves_named(tab, "Heart → Brain") == 1
}

const thumb = (268.0, 190.0)
const air = (800.0, 400.0)

fn name_at(tab: BrowserTab, place: (F64, F64)) -> Text {
  spot = "translate({place.0.to_fixed(0)} {place.1.to_fixed(0)})"
  tab.name_of(css(".junction[transform='{spot}']"))
}

test "whatever was picked, a drag joins the place where it began to the place where it ended" {
  set_time_limit(240s)
  tab = paused_on("Blank")
  tab.click("Draw")
  pointer = each(Pointer.mouse, Pointer.finger)
  for (start, finish) in [(toe, brain), (toe, air), (belly, brain), (belly, air)] {
    for picked in [thumb, chest, start, finish] {
      drag_by(tab, pointer, [picked])
      drag_by(tab, pointer, [start, finish])
      expect has_just(tab, "{name_at(tab, start)} → {name_at(tab, finish)}")
      places = [chest, belly, air].count(place => [picked, start, finish].has(place))
      expect tab.count(css(".junction")) == 17 + places
      undo_all(tab)
    }
  }
}

test "on any screen, a second touch that slips a few pixels ends the nerve where it's let go" {
  set_time_limit(240s)
  tab = paused_on("Blank")
  tab.click("Draw")
  (width, height) = each((320, 640), (844, 390), (1280, 800))
  tab.resize(width, height)
  for finish in [brain, toe, belly] {
    for pixels in [3.0, 9.0] {
      drag_by(tab, :finger, [thumb])
      drag_by(tab, :finger, [(finish.0 + pixels * pixel_in(tab), finish.1), finish])
      expect has_just(tab, "Left thumb → {name_at(tab, finish)}")
      expect tab.count(css(".junction")) == if finish == belly { 18 } else { 17 }
      undo_all(tab)
    }
  }
}

test "the hint moves to a drag's start once that has left its junction, and not before" {
  tab = paused_on("Blank")
  tab.click("Draw")
  drag_through(tab, [thumb])
  point_to(tab, toe.0, toe.1)
  tab.pointer_down()
  point_to(tab, toe.0 + 40.0, toe.1)
  expect tab.has_text(css(".advice"), "From Left thumb:")
  point_to(tab, toe.0 + 60.0, toe.1)
  expect tab.has_text(css(".advice"), "From Left big toe:")

  // Coming back doesn't make it a click again.
  point_to(tab, toe.0, toe.1)
  tab.pointer_up()
  expect tab.has_text(css(".advice"), "Drag from") and tab.is_disabled("Undo")
}
