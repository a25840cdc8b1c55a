import ../dough/sheet { Sheet }
import ../loops/seats { Loops }
import ./phrase { Phrase }

// All that someone has made: a phrase, the dough that it's marked on, and the loops that play it.
pub data Batch { played: Phrase, dough: Sheet = Sheet(), loops: Loops = Loops {} }
