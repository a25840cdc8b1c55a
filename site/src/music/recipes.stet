// Phrases to start from. Each keeps to one mode, so that any fold of it makes a pleasant chord.
import ./phrase { Beat, BeatLength, Phrase }
import ./pitch { Pitch }

pub table Recipe | label: Str {
  apple          | "Apple"
  cherry         | "Sour cherry"
  poppy          | "Poppy seed"
}

pub fn Recipe.phrase(self) -> Phrase {
  match self {
    :apple => melody([(60, 700), (67, 600), (76, 700), (74, 500), (69, 700), (64, 800)])
    :cherry => melody([(69, 600), (62, 900), (65, 500), (76, 800), (72, 500), (67, 1000)])
    :poppy => melody([(63, 800), (70, 400), (74, 400), (69, 700), (72, 400), (67, 400), (65, 900)])
  }
}

fn melody(notes: [(Pitch, BeatLength)]) -> Phrase {
  Phrase { beats: notes.map(((note, length)) => Beat { pitches: [note], length }) }
}

expect Recipe.all.map(recipe => recipe.phrase().duration()) == [4000, 4300, 4000]
