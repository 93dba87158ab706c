// How a computer player chooses its move.
import random
import ./game { Game, Move }

pub type Level = easy | normal

// Chooses for the player whose turn it is. All of its chance comes from `luck`.
pub fn choose(level: Level, state: Game, luck: Int) -> Move {
  require not state.is_over()

  var rng = random.new(luck)
  moves = state.legal_moves()
  match level {
    :easy => moves[rng.below(moves.size)]
    :normal => state.best_move()
  }
}
