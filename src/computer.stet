// How a computer player chooses its move.
import random
import ./game { Game, Move }
import ./lookahead

pub type Level = easy | normal | hard

// Chooses for the player whose turn it is. All of its chance comes from `luck`.
pub fn choose(level: Level, state: Game, luck: Int) -> Move {
  require not state.is_over()
  claim state.legal_moves().has(result)
  claim if level is :normal { result == state.best_move() }

  moves = state.legal_moves()
  match level {
    :easy => any_of(moves, luck)
    :normal => state.best_move()
    :hard => lookahead.best_of(moves, state.round, state.turn, state.hand(state.turn), luck)
  }
}

fn any_of(moves: [Move], luck: Int) -> Move {
  var rng = random.new(luck)
  moves[rng.below(moves.size)]
}

// With the same luck, no other hand and no deck would have led to another move.
pub proof fn computers_dont_cheat(level: Level, one: Game, other: Game, luck: Int) {
  require one.has_same_table(other), one.has_same_hand(other, one.turn), not one.is_over()
  claim if choose(level, one, luck) returns move and choose(level, other, luck) returns other_move {
    move == other_move
  }

  prove one.hand(one.turn) == other.hand(other.turn)
  prove one.best_move() == other.best_move()
}
