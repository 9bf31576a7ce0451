// Where things are on screens of different shapes.
import test_tabs { BoundingBox, BrowserTab, css, open_blank_tab, open_tab }
import ./anatomy { Part }
import ./helpers { Ear, open_phone, paused_on, pick, rename }
import ./speaker { Speaker }

with test_tabs, Speaker = Ear {}

fn is_in_view(box: BoundingBox, width: Int, height: Int) -> Bool {
  0.0 <= box.x <= F64(width) - box.width and 0.0 <= box.y <= F64(height) - box.height
}

fn expect_all_on_first_screen(tab: BrowserTab, width: Int, height: Int) {
  var boxes = ["Tap", "Draw", "Tune", "Pause", "Hush", "Record", "Repeat"].map(
    label => tab.bounding_box(label)
  )
  boxes.push(tab.bounding_box(css(".stage")))
  for at, box in boxes {
    expect is_in_view(box, width, height)
    expect not boxes[..at].any(other => other.overlaps(box))
  }

  // The picture is five wide to four high, and takes at least four fifths of the screen's height.
  stage = tab.bounding_box(css(".stage"))
  expect min(stage.height, 0.8 * stage.width) >= 0.8 * F64(height)
  expect not tab.overflows_horizontally(css("html"))
}

test "a phone on its side shows the whole body, the tools, Pause, Hush, Record and Repeat" {
  tab = open_phone(844, 390)
  expect_all_on_first_screen(tab, 844, 390)
  knobs = Part.all.map(part => tab.bounding_box(css("[aria-label='{part.label}'] .knob")))
  for at, knob in knobs {
    expect is_in_view(knob, 844, 390) and not knobs[..at].any(other => other.overlaps(knob))
  }
}

test "any phone on its side shows the body and its controls, with any tool and its browser's bars" {
  set_time_limit(120s)
  tab = open_phone(844, 390)

  // This body adds a switch to the transport.
  tab.click("Jitterbug")
  tab.scroll_by(css(".bodies"), 0.0, -1000.0)
  for (width, height) in [(640, 360), (667, 375), (740, 360), (844, 390), (915, 412), (956, 440)] {
    for bars in [0, 60] {
      tab.resize(width, height - bars)
      for key in ["1", "2", "3"] {
        tab.press(key)
        expect_all_on_first_screen(tab, width, height - bars)
        expect not tab.overflows_horizontally(css(".toolbar, .transport"))
      }
    }
  }
}

// The top, the right edge and the height of each, none of which depends on how wide the font is.
fn places(tab: BrowserTab) -> List<Text> {
  [".stage", ".toolbar", ".transport"].map(selector => {
    box = tab.bounding_box(css(selector))
    [box.y, box.x + box.width, box.height].map(length => length.to_fixed(0)).join(" ")
  })
}

test "a laptop has the transport above the body, and an upright phone has it below the tools" {
  tab = open_blank_tab()
  tab.visit("/")
  expect places(tab) == ["56 843 680", "744 843 42", "14 1260 32"]
  tab.resize(390, 800)
  expect places(tab) == ["66 378 312", "386 378 80", "476 378 70"]
}

test "the page fits a phone" {
  tab = open_tab("/")
  tab.resize(360, 740)
  tab.click("Jitterbug")
  pick(tab, "Heart")
  expect not tab.overflows_horizontally(css("html"))
  expect tab.bounding_box(css(".stage")).width > 320.0
}

test "on a laptop, the picture stays put when a body with twitches is chosen" {
  tab = open_tab("/")
  for width in [920, 1280, 1440] {
    tab.resize(width, 760)
    tab.click("Twinge")
    before = tab.bounding_box(css(".stage"))
    tab.click("Jitterbug")
    expect tab.bounding_box(css(".stage")) == before and before.y < 64.0
  }
}

test "Record and Repeat are on the first screen with the fullest grid, and the body is no smaller" {
  set_time_limit(120s)
  (width, height, body) = each((1280, 800, "823 680"), (390, 800, "366 312"), (844, 390, "448 366"))
  tab = if width < 1000 { open_phone(width, height) } else { open_tab("/") }
  for button in ["Jitterbug", "Pause", "4 bars", "Record"] { tab.click(button) }
  for key in "qweruiopasdfhjkl".chars { tab.press("{key}") }
  tab.scroll_by(css(".bodies"), 0.0, -2000.0)
  for label in ["Record", "Repeat"] { expect is_in_view(tab.bounding_box(label), width, height) }
  stage = tab.bounding_box(css(".stage"))
  expect "{stage.width.to_fixed(0)} {stage.height.to_fixed(0)}" == body
  expect not tab.overflows_horizontally(css("html"))
}

test "a finger can switch a cell, even the last of four bars" {
  tab = open_phone(390, 800)
  for button in ["Pause", "4 bars", "Record"] { tab.tap(button) }
  tab.press("f")
  tab.tap("Left big toe, slot 64")
  cell = tab.bounding_box("Left big toe, slot 64")
  expect tab.attribute("Left big toe, slot 64", "aria-pressed") == "true"
  expect cell.width >= 21.0 and cell.height >= 30.0
}

// Gives the habit a row for each of these keys.
fn record(tab: BrowserTab, keys: Str) {
  tab.click("Record")
  for key in keys.chars { tab.press("{key}") }
  tab.click("Record")
}

test "a laptop's grid shows four rows, and says so when there's a fifth" {
  tab = paused_on("Blank")
  tab.resize(1280, 800)
  record(tab, "qwer")
  frame = tab.bounding_box(css(".scroller"))
  expect frame.overlaps(tab.bounding_box("Left thumb, slot 1")) and not tab.is_visible("More rows")
  record(tab, "u")
  expect tab.is_visible("More rows")
  expect is_in_view(tab.bounding_box(css(".signs")), 1280, 800)
}

// Each edge of the grid has its sign just when some of the cells reach past it.
fn expect_true_signs(tab: BrowserTab) {
  (frame, sheet) = (tab.bounding_box(css(".scroller")), tab.bounding_box(css(".sheet")))
  is_cut_above = sheet.y < frame.y - 1.0
  signs_height = if tab.is_visible(css(".signs")) {
    tab.bounding_box(css(".signs")).height
  } else {
    0.0
  }

  is_cut_below = sheet.y + sheet.height > frame.y + frame.height - signs_height + 1.0
  expect tab.is_visible("More rows") == (is_cut_above or is_cut_below)
  expect tab.is_visible("↑") == is_cut_above and tab.is_visible("↓") == is_cut_below
  expect tab.is_visible("← More slots") == (sheet.x < frame.x - 1.0)
  expect tab.is_visible("More slots →") == (sheet.x + sheet.width > frame.x + frame.width + 1.0)
  if signs_height > 0.0 {
    signs = tab.bounding_box(css(".signs"))
    expect (signs.x - frame.x).abs() < 1.0 and signs.y + signs.height < frame.y + frame.height + 1.0
    expect not tab.overflows_horizontally(css(".signs"))
  }
}

test "on any screen, the grid's signs say just what's out of view as it grows, scrolls and shrinks" {
  set_time_limit(120s)
  (width, height) = each((1280, 800), (1920, 1080), (320, 640), (844, 390))
  tab = if width < 1000 { open_phone(width, height) } else { open_tab("/") }
  tab.resize(width, height)
  for button in ["Pause", "1 bar"] { tab.click(button) }
  for (keys, length) in [("q", "2 bars"), ("wer", "4 bars"), ("u", "1 bar"), ("iopas", "4 bars")] {
    record(tab, keys)
    tab.click(length)
    expect_true_signs(tab)
    for distance in [20.0, 5000.0, -5000.0] {
      tab.scroll_by(css(".scroller"), distance, distance)
      expect_true_signs(tab)
    }
  }

  tab.scroll_by(css(".scroller"), 20.0, 20.0)
  for button in ["1 bar", "Clear", "Undo"] {
    tab.click(button)
    expect_true_signs(tab)
  }
}

fn expect_within(tab: BrowserTab, inner: Str, outer: Str) {
  (boxes, frame) = (tab.bounding_boxes(css(inner)), tab.bounding_box(css(outer)))
  expect not boxes.is_empty()
  for box in boxes {
    expect frame.x - 1.0 <= box.x and box.x + box.width <= frame.x + frame.width + 1.0
    expect frame.y - 1.0 <= box.y and box.y + box.height <= frame.y + frame.height + 1.0
  }

  expect not tab.overflows_horizontally(css("html"))
}

test "the longest names fit on a phone, in Tune, a refusal, the grid and Draw's hint" {
  set_time_limit(120s)
  (width, height) = each((320, 640), (390, 800), (640, 360), (844, 390))
  letter = each("W", "🥁")
  (first, second) = (letter.repeat(20), letter.repeat(19) + "M")
  tab = open_phone(width, height)
  tab.press(",")
  for (was, name) in [("Left shoulder", first), ("Heart", second)] {
    pick(tab, was)
    rename(tab, name)
  }

  rename(tab, "")
  expect not tab.overflows_horizontally(css(".complaint"))
  tab.type("Name", "")
  tab.press("tab")
  expect not tab.overflows_horizontally(css(".toast"))
  for button in ["Record", "Tap it"] { tab.press_in(button, "enter") }
  expect_within(tab, ".inspector :is(h2, button, input, bdi)", ".inspector")
  expect not tab.overflows_horizontally(css(".inspector h2"))
  expect_within(tab, "[role=rowheader]", ".scroller")
  expect not tab.overflows_horizontally(css("[role=rowheader]"))
  tab.press_in("{first} → {second}", "enter")
  expect_within(tab, ".inspector :is(button, bdi)", ".inspector")
  tab.press("2")
  tab.press_in(css(".junction[aria-label='{second}']"), "enter")
  expect_within(tab, ".advice span", ".advice")
}

test "a nerve's arrow points away from its start, even between names that run from right to left" {
  tab = open_tab("/")
  for (was, name) in [("Left shoulder", "כתף"), ("Heart", "לב")] {
    pick(tab, was)
    rename(tab, name)
  }

  tab.click("כתף → לב")
  expect tab.bounding_box(css("h2 bdi", text: "כתף")).x
    < tab.bounding_box(css("h2 bdi", text: "לב")).x
}

test "on an upright phone, the Name field comes into view below the body" {
  (width, height) = each((360, 740), (390, 800))
  tab = open_phone(width, height)
  pick(tab, "Heart")
  tab.type("Name", "Kick")
  field = tab.bounding_box("Name")
  expect is_in_view(field, width, height) and not field.overlaps(tab.bounding_box(css(".theater")))
}
