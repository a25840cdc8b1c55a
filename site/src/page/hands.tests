// Steps and questions that the page's tests share. Places are millimeters from the table's middle.
import test_tabs { BoundingBox, BrowserTab, css, open_blank_tab, open_tab, wait }
import ../music/batch { Batch }
import ../music/link

pub fn open_window(width: Int, height: Int, address: Str = "/") -> BrowserTab {
  tab = open_blank_tab()
  tab.resize(width, height)
  tab.visit(address)
  tab
}

// Opens the link that this tab last copied, in another browser.
pub fn open_for_a_friend(tab: BrowserTab) -> BrowserTab {
  open_tab("/#{(tab.copied() else "").cut('#').1 else ""}", browser: "friend")
}

pub fn point(tab: BrowserTab, x: Int, y: Int) { tab.point_at(css("#hands"), F64(x), F64(y)) }

pub fn hold(tab: BrowserTab, x: Int, y: Int) {
  point(tab, x, y)
  tab.pointer_down()
}

pub type Hand = mouse | finger | keyboard

// The mouse and a finger press at the table's middle, and the keyboard where the pointer last was.
pub fn put_down(tab: BrowserTab, hand: Hand) {
  match hand {
    :mouse => hold(tab, 0, 0)
    :finger => tab.finger_down(css("#hands"), 0.0, 0.0)
    :keyboard => tab.press_in("The dough", "space")
  }
}

pub fn drag(tab: BrowserTab, tool: Str, from: (Int, Int), to: (Int, Int)) {
  tab.click(tool)
  hold(tab, from.0, from.1)
  point(tab, to.0, to.1)
  tab.pointer_up()
}

pub fn count(tab: BrowserTab) -> Text { tab.texts(css("#readout [role=status]")).join("") }

// The count at each finger that's down.
pub fn rings(tab: BrowserTab) -> List<Text> { tab.texts(css(".touch text")) }

// The notes that the readout lists for a place, from the top layer down.
pub fn notes_at(tab: BrowserTab, x: Int, y: Int) -> List<Text> {
  point(tab, x, y)
  tab.texts(css("#readout b"))
}

// The batch that the address holds.
pub fn batch_in(tab: BrowserTab) -> Batch {
  link.parse(tab.address().cut('#').1 else "") else panic("the address has no dough")
}

// The part of the table that the view is set to show.
pub fn framing(tab: BrowserTab) -> Text {
  tab.attribute(css("#hands"), "viewBox") else panic("no view")
}

pub fn frame_size(tab: BrowserTab) -> (F64, F64) {
  numbers = framing(tab).split(' ').list().filter_map(word => word.to_float())
  (numbers[2], numbers[3])
}

fn pixels_per_mm(tab: BrowserTab) -> F64 {
  box = tab.bounding_box(css("#table"))
  (width, height) = frame_size(tab)
  min(box.width / width, box.height / height)
}

// Where an oblong of this size, in the middle of the table, is in the window.
pub fn on_screen(tab: BrowserTab, size: (F64, F64)) -> BoundingBox {
  (box, scale) = (tab.bounding_box(css("#table")), pixels_per_mm(tab))
  (width, height) = (size.0 * scale, size.1 * scale)
  BoundingBox {
    x: box.x + (box.width - width) / 2.0,
    y: box.y + (box.height - height) / 2.0,
    width,
    height,
  }
}

// It may stick out by `slack` pixels, at the right and the bottom.
pub fn is_inside(part: BoundingBox, whole: BoundingBox, slack: F64 = 0.0) -> Bool {
  whole.x <= part.x
    and part.x + part.width <= whole.x + whole.width + slack
    and whole.y <= part.y
    and part.y + part.height <= whole.y + whole.height + slack
}

// How opaque the picture is at a place, from 0 to 255.
pub fn opacity_at(tab: BrowserTab, x: Int, y: Int) -> Int {
  wait(1s)
  (box, scale) = (tab.bounding_box(css("#table")), pixels_per_mm(tab))
  tab.color_at(css("canvas"), box.width / 2.0 + F64(x) * scale, box.height / 2.0 + F64(y) * scale).a
}

pub fn rest_a_loop(tab: BrowserTab, x: Int, y: Int) { drag(tab, "Loop", (x, y), (x, y)) }

// Presses with Loop, goes along the middle row at a steady pace, and lifts.
pub fn stroke_a_loop(tab: BrowserTab, from: Int, to: Int, time: Duration, steps: Int) {
  tab.click("Loop")
  hold(tab, from, 0)
  for step in 1..=steps {
    wait(time / steps)
    point(tab, from + (to - from) * step / steps, 0)
  }

  tab.pointer_up()
}

pub fn loop_places(tab: BrowserTab) -> List<(Int, Int)> { places_of(tab, ".loop") }

// Whether there's a ring at each place and no other, give or take some millimeters along its row.
// The page moves its loops every 16 ms, which is under 4 mm of a sweep, or 2 mm at half that speed.
pub fn are_at(tab: BrowserTab, places: [(Int, Int)], within: Int = 4, ring: Str = ".loop") -> Bool {
  found = places_of(tab, ring)
  found.size == places.size
    and (every i, (x, y) in places { (found[i].0 - x).abs() <= within and found[i].1 == y })
}

// Where each ring of this kind is drawn, to the nearest millimeter.
fn places_of(tab: BrowserTab, ring: Str) -> List<(Int, Int)> {
  List.filled_by(tab.count(css(ring)), i => {
    moved = tab.attribute(css(":nth-child({i + 1} of {ring})"), "transform") else ""
    numbers = moved.replace("translate(", "").cut(')').0.words().list()
    place = numbers.filter_map(word => word.to_float()?.round().to_int())
    (place[0], place[1])
  })
}

// The count at each loop that's playing.
pub fn loop_counts(tab: BrowserTab) -> List<Text> { tab.texts(css(".loop .layers")) }

// The piano's keys that are lit, from the lowest up.
pub fn lit_keys(tab: BrowserTab) -> List<Text> {
  List.filled_by(tab.count(css(".lit")), i => tab.name_of(css(":nth-child({i + 1} of .lit)")))
}

pub fn leave_two_drones(tab: BrowserTab) {
  drag(tab, "Loop", (-220, 0), (-217, 4))
  rest_a_loop(tab, 120, 0)
}

// What the list says of each loop.
pub fn laps(tab: BrowserTab) -> List<Text> { tab.texts(css("#loops .lap")) }

// The pace that the list gives for each moving loop.
pub fn paces(tab: BrowserTab) -> List<Text> { tab.texts(css("#loops .pace")) }

pub fn press_pace(tab: BrowserTab, numeral: Str, times: Int = 1) {
  for _ in 0..times { tab.click(css("[aria-label^='Pace of loop {numeral}:']")) }
}

// A stroke from (-200, 0) to (200, 0), at 200 mm a second.
pub fn leave_the_sweep(tab: BrowserTab) { stroke_a_loop(tab, -200, 200, 2s, 20) }
