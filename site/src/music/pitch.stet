pub const lowest = 60
pub const highest = 76

// A MIDI note number, from middle C up to the second E above it.
pub type Pitch = Int where lowest <= it <= highest

const letters: List<Text> = ["C", "C♯", "D", "E♭", "E", "F", "F♯", "G", "A♭", "A", "B♭", "B"]

pub fn name(pitch: Pitch) -> Text { "{letters[pitch % 12]}{pitch / 12 - 1}" }

pub fn hertz(pitch: Pitch) -> F64 { 440.0 * (F64(pitch - 69) / 12.0).exp2() }

expect name(60) == "C4" and name(70) == "B♭4" and name(76) == "E5"
expect hertz(69) == 440.0 and hertz(60).is_near(261.63, 0.01)
