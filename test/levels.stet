// Plays each level against normal computers, and prints the table of wins that's in README.md.
import random
import ../src/cards
import ../src/computer { Level }
import ../src/game { Game }
import ../src/round { VoiceCount }

fn main() {
  for level in Level.all {
    shares = List.filled_by(4, extra => share_of_wins(level, 2 + extra))
    Console.print(
      "| {level.name} | {shares.map(share => "{(100.0 * share).to_fixed(0)}%").join(" | ")} |"
    )
    if level is not :hard { continue }

    if shares[0] < 0.6 { panic("hard wins under 60% of two-player games") }
    for extra, share in shares {
      if share < 1.0 / F64(2 + extra) {
        panic("hard does worse than normal with {2 + extra} players")
      }
    }
  }
}

// One seat has this level, and the rest are normal. Players who tie share the win.
fn share_of_wins(level: Level, voice_count: VoiceCount) -> F64 {
  // With five players, hard's lead is as small as the error in a sample of 2,000.
  game_count = if voice_count == 5 { 12_000 } else { 2000 }
  var rng = random.new(voice_count), wins = 0.0
  for number in 0..game_count {
    seat = number % voice_count
    opener = number / voice_count % voice_count
    var state = Game(voice_count, cards.shuffled_deck(n => rng.below(n)), opener)
    while not state.is_over() {
      mover = if state.turn == seat { level } else { :normal }
      _ = state.make(state.turn, computer.choose(mover, state, rng.below(1 << 62)))
    }

    winners = state.leaders()
    if winners.has(seat) { wins += 1.0 / F64(winners.size) }
  }

  wins / F64(game_count)
}
