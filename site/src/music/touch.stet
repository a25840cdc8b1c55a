// What the fingers on the dough play and show. The rings, the readout and the speaker each get
// their voices from here.
import ../dough/places { Point }
import ../dough/sheet { Sheet }
import ./phrase { Phrase }
import ./voice { Voice, voices_at }

pub data Finger { id: Int, point: Point }

// A finger's ring counts its voices.
pub data Touch { key id: Int, point: Point, voices: List<Voice> }

pub fn touches_on(played: Phrase, dough: Sheet, fingers: [Finger]) -> List<Touch> {
  claim result.size == fingers.size
  claim every i, finger in fingers {
    result[i].id == finger.id
      and result[i].point == finger.point
      and result[i].voices == voices_at(played, dough, finger.point)
      and result[i].voices.size == dough.layers_at(finger.point).size
  }

  fingers.map(it => Touch {
    id: it.id,
    point: it.point,
    voices: voices_at(played, dough, it.point),
  })
}

// What the speaker plays. If two fingers have the same voice, it's played twice.
pub fn heard_voices(touches: [Touch]) -> List<Voice> {
  claim result.size == touches.sum(it => it.voices.size)
  claim every one: Voice {
    result.count(it => it == one) == touches.sum(ring => ring.voices.count(it => it == one))
  }

  touches.flat_map(it => it.voices)
}

// What the readout lists while any finger is down, which is the newest touch's layers.
pub fn listed_voices(touches: [Touch]) -> List<Voice>? {
  claim (result is none) == touches.is_empty()

  touches.last()?.voices
}

// The readout lists just the voices that the newest finger adds to the sound.
pub proof fn the_readout_is_heard(older: [Touch], newest: Touch, all: [Touch]) {
  require all == older + [newest]
  claim listed_voices(all) is some(listed)
    and listed == newest.voices
    and heard_voices(all) == heard_voices(older) + listed
}
