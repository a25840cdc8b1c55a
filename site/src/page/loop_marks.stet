// The loops as they're drawn on the table.
import ../dough/places { in_mm }
import ../loops/route { Route }
import ../loops/seats { Seat }
import ../music/touch { Finger }
import ./easel
import ./looper
import ./mix

// A digit could be taken for a count, and a letter for a note.
pub table numeral(seat: Seat) -> Str {
  0 => "I"
  1 => "II"
  2 => "III"
  3 => "IV"
  4 => "V"
  5 => "VI"
}

pub table hue(seat: Seat) -> Int {
  0 => 45
  1 => 185
  2 => 325
  3 => 105
  4 => 255
  5 => 12
}

pub view LoopTracks() {
  for it in looper.loops {
    if not it.route.is_resting() { <Track way={it.route} seat={it.seat}/> }
  }
}

pub view LoopMarks() {
  for finger in looper.fingers key finger.id { <Mark finger={finger}/> }
}

// The dark edge is what shows on pale dough.
view Track(way: Route, seat: Seat) {
  live points = way.spots.map(it => "{it.x},{it.y}").join(" ")

  <g class="track" style.--hue="{hue(seat)}">
    <polyline class="edge" points={@points}/>
    <polyline points={@points}/>
  </g>
}

// It's drawn in pixels, so that it can be read however far the view steps back.
view Mark(finger: Finger) {
  live count = mix.loop_touches.first_where(it => it.id == finger.id)?.voices.size

  // The numeral is above the ring, clear of a neighbor in its row, unless the view's top is near.
  live tag_y = if in_mm(finger.point.y) < -easel.frame.height / 4.0 { 19 } else { -19 }

  <g
    class="loop"
    class.silent={(@count else 0) == 0}
    style.--hue="{hue(finger.id)}"
    transform="translate({in_mm(finger.point.x)} {in_mm(finger.point.y)}) scale({easel.mm_per_pixel})"
  >
    <circle class="disc" r="14"/>
    <circle class="rim" r="12"/>
    if @count is some(count) { <text class="layers" y="5">{count}</text> }
    <rect x="-10" y={@tag_y - 7} width="20" height="14" rx="7"/>
    <text class="numeral" y={@tag_y + 4}>{numeral(finger.id)}</text>
  </g>
}
