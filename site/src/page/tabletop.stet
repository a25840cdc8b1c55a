// The table: its cloth, the dough on that, and the hands on the dough.
import ../dough/places { Point, in_mm }
import ../music/touch { Touch }
import ../picture/camera { Camera }
import ./audio
import ./easel { Easel }
import ./fingers { keyboard_finger }
import ./loop_marks { LoopMarks, LoopTracks }
import ./looper { time_of }
import ./mix
import ./seating

live frame = easel.frame
live view_box = "{-@frame.width / 2.0} {-@frame.height / 2.0} {@frame.width} {@frame.height}"

// Strudel dough is said to be thin enough when a love letter can be read through it.
const letter: List<Text> = [
  "My dear, they say it is thin enough",
  "when you can read a love letter through it.",
  "So here I am, under every note,",
  "asking this one moment to stay.",
]

// Where a mouse, a pen or a finger is in the view, and that view's size, in pixels.
type Contact { id: Int, x: F64, y: F64, width: F64, height: F64 }

// Those that are over the table or holding it. The one that moved last is at the end.
var contacts: List<Contact> = []

// A drag stops at the edge of the view, so that dough isn't pulled out of reach.
fn point_under(contact: Contact) -> Point {
  Camera { width: contact.width, height: contact.height, frame: @frame }.point_at(
    contact.x.clamp(0.0, contact.width),
    contact.y.clamp(0.0, contact.height),
  )
}

fn track(event: PointerEvent) -> Point {
  PointerEvent { id, x, y, width, height, .. } = event
  contact = Contact { id, x, y, width, height }
  forget(id)
  @contacts.push(contact)
  point_under(contact)
}

fn forget(id: Int) { @contacts.retain(it => it.id != id) }

// As the view glides, other dough comes under a pointer that's still, and no event says so.
task follow_the_view {
  restart on @frame

  for contact in @contacts {
    fingers.slide(contact.id, point_under(contact), looper.now())
  }
}

fn steer(event: KeyEvent) {
  if event.ctrl or event.meta or event.alt { return }
  step = if event.shift { 1.0 } else { 15.0 }
  time = time_of(event.time_stamp)
  match event.key {
    "ArrowLeft" => nudge(-step, 0.0, time)
    "ArrowRight" => nudge(step, 0.0, time)
    "ArrowUp" => nudge(0.0, -step, time)
    "ArrowDown" => nudge(0.0, step, time)
    " " | "Enter" => if not event.repeat { press_or_lift(time) }
    "Escape" => fingers.abandon(keyboard_finger)
    else => return
  }

  // The keyboard takes over from a mouse that's only resting on the table.
  @contacts.retain(it => mix.touches.any(touch => touch.id == it.id))
  event.prevent_default()
}

live keyboard_point = mix.touches.first_where(touch => touch.id == keyboard_finger)?.point

live aim = @frame.confine(@keyboard_point else fingers.pointer)

fn nudge(dx: F64, dy: F64, time: Int) {
  fingers.slide(
    keyboard_finger,
    @frame.confine(Point.nearest(in_mm(@aim.x) + dx, in_mm(@aim.y) + dy)),
    time,
  )
}

fn press_or_lift(time: Int) {
  if @keyboard_point is none {
    fingers.press(keyboard_finger, @aim, time)
  } else {
    fingers.lift(keyboard_finger, time)
  }
}

live is_inviting = fingers.tool == :pull and fingers.dough.moves.is_empty()

pub view Tabletop() {
  <div
    id="table"
    class="{fingers.tool.name}ing"
    class.has-loops={not looper.loops.is_empty()}
    role="application"
    aria-label="The dough"
    aria-describedby="key-help"
    tabindex="0"
    on.keydown={steer(event)}
    on.blur={fingers.lift(keyboard_finger, looper.now())}
    on.pointerdown={
      if event.button == 0 {
        fingers.press(event.id, track(event), time_of(event.time_stamp))
      }
    }
    on.pointermove={fingers.slide(event.id, track(event), time_of(event.time_stamp))}
    on.pointerup={fingers.lift(event.id, time_of(event.time_stamp))}
    on.pointercancel={fingers.interrupt(event.id, time_of(event.time_stamp))}
    on.pointerleave={forget(event.id)}
  >
    <svg class="letter" viewBox={@view_box} aria-hidden="true">
      for i, line in letter key i { <text y={-54 + 42 * i}>{line}</text> }
    </svg>
    <Easel/>
    <svg viewBox={@view_box} aria-hidden="true"><LoopTracks/></svg>
    <svg id="hands" viewBox={@view_box} aria-hidden="true">
      if @is_inviting { <Invitation/> }
      <LoopMarks/>
      <circle class="aim" cx={in_mm(@aim.x)} cy={in_mm(@aim.y)} r="7"/>
      for touch in mix.touches { <Ring touch={touch}/> }
    </svg>
    if not audio.is_awake and not mix.touches.is_empty() {
      <p class="notice">"Lift your finger once, and the sound will start."</p>
    } else if seating.is_turning_away {
      <p class="notice refusal" role="alert">"Six loops is the most, so that's only a touch."</p>
    }
    <p id="key-help">
      "Arrows move a finger, finely with Shift. Space puts it down or lifts it, and 1 to 4 choose what it does."
    </p>
  </div>
}

view Invitation() {
  <g class="invitation">
    <circle class="ripple" cx="226" cy="116" r="18"/>
    <circle class="fingertip" cx="226" cy="116" r="18"/>
    <path d="M 270 152 Q 310 188 366 200 m -18 -15 l 18 15 l -23 6"/>
    <text x="190" y="232">"take hold here, and pull"</text>
  </g>
}

// The count is above the ring, where a real finger doesn't hide it.
view Ring(touch: Touch) {
  <g
    class="touch"
    class.silent={touch.voices.is_empty()}
    transform="translate({in_mm(touch.point.x)} {in_mm(touch.point.y)})"
  >
    for i in 0..min(touch.voices.size, 6) {
      <circle class="ripple" r="18" style.animation-delay="{-270 * i}ms"/>
    }
    <circle class="fingertip" r="18"/>
    <g class="count"><circle cy="-42" r="14"/><text y="-36">{touch.voices.size}</text></g>
  </g>
}
