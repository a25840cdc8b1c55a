// What the loops play. On the most worked sheet, six of them go back through 200,000 tugs each time
// that they move, so the page runs this as Wasm.
import ../dough/sheet { Move, Sheet }
import ../music/phrase { Phrase }
import ../music/touch { Finger, Touch, touches_on }

// It takes a sheet's moves, since a sheet itself can't be handed to Wasm.
export fn touches_after(played: Phrase, moves: List<Move>, fingers: [Finger]) -> List<Touch> {
  claim every dough: Sheet {
    if dough.moves == moves { result == touches_on(played, dough, fingers) }
  }

  touches_on(played, Sheet.of(moves), fingers)
}
