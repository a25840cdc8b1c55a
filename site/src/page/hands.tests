// Steps and questions that the page's tests share. Places are millimeters from the table's middle.
import test_tabs { BrowserTab, css, wait }

pub fn point(tab: BrowserTab, x: Int, y: Int) { tab.point_at(css("#hands"), F64(x), F64(y)) }

pub fn hold(tab: BrowserTab, x: Int, y: Int) {
  point(tab, x, y)
  tab.pointer_down()
}

pub fn drag(tab: BrowserTab, tool: Str, from: (Int, Int), to: (Int, Int)) {
  tab.click(tool)
  hold(tab, from.0, from.1)
  point(tab, to.0, to.1)
  tab.pointer_up()
}

pub fn count(tab: BrowserTab) -> Text { tab.texts(css("#readout [role=status]")).join("") }

// The count at each finger that's down.
pub fn rings(tab: BrowserTab) -> List<Text> { tab.texts(css(".touch text")) }

// The notes that the readout lists for a place, from the top layer down.
pub fn notes_at(tab: BrowserTab, x: Int, y: Int) -> List<Text> {
  point(tab, x, y)
  tab.texts(css("#readout b"))
}

// The part of the table that the view is set to show.
pub fn framing(tab: BrowserTab) -> Text {
  tab.attribute(css("#hands"), "viewBox") else panic("no view")
}

// How opaque the picture is at a place, from 0 to 255.
pub fn opacity_at(tab: BrowserTab, x: Int, y: Int) -> Int {
  wait(1s)
  box = tab.bounding_box(css("#table"))
  frame = framing(tab).split(' ').list().filter_map(word => word.to_float())
  scale = min(box.width / frame[2], box.height / frame[3])
  tab.color_at(css("canvas"), box.width / 2.0 + F64(x) * scale, box.height / 2.0 + F64(y) * scale).a
}
