// The page's state: the dough, and the fingers that are on it.
import ../dough/places { Spot }
import ../dough/sheet { Sheet }
import ../music/recipes { Recipe }
import ../music/voice { Voice }

type Finger { id: Int, spot: Spot }
pub data Touch { key id: Int, spot: Spot, voices: List<Voice> }

pub var played = Recipe.apple.phrase()
pub var dough = Sheet()

var fingers: List<Finger> = []

// Where the pointer last was, whether or not it was pressed.
pub var pointer = Spot { x: 0, y: 0 }

// Everything that's sounding. The speaker, the rings and the readout all go by this.
pub live touches =
  @fingers.map(it => Touch { id: it.id, spot: it.spot, voices: voices_at(it.spot) })

// The layers of the newest touch, or with none, those that a touch at the pointer would play.
pub live beneath = @touches.last()?.voices else voices_at(@pointer)

fn voices_at(spot: Spot) -> List<Voice> { voice.voices_at(@played, @dough, spot.point()) }

pub fn press(id: Int, spot: Spot) {
  lift(id)
  @pointer = spot
  @fingers.push(Finger { id, spot })
}

pub fn slide(id: Int, spot: Spot) {
  @pointer = spot
  if edit @fingers.first_where(it => it.id == id) is some(finger) { finger.spot = spot }
}

pub fn lift(id: Int) { @fingers.retain(it => it.id != id) }
