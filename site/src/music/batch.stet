import ../dough/sheet { Sheet }
import ./phrase { Phrase }

// All that someone has made: a phrase, and the dough that it's marked on.
pub data Batch { played: Phrase, dough: Sheet = Sheet() }
