// How a computer player chooses its move.
import random
import ./game { Game, Move }
import ./lookahead

pub type Level = easy | normal | hard

// Chooses for the player whose turn it is. All of its chance comes from `luck`.
pub fn choose(level: Level, state: Game, luck: Int) -> Move {
  require not state.is_over()

  moves = state.legal_moves()
  match level {
    :easy => {
      var rng = random.new(luck)
      moves[rng.below(moves.size)]
    }
    :normal => state.best_move()
    :hard => {
      guesses = lookahead.guesses(state.round, state.turn, state.hand(state.turn), luck)
      moves.max_by(move => guesses.sum(guess => guess.lead_after(move)))
        else panic("there's always a legal move")
    }
  }
}
