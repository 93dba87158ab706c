import ./fixtures { card, dealt, play, seeded_deck }
import ./game { Game }
import ./round { VoiceCount }

fn guesses_at(state: Game, luck: Int) -> List<Guess> {
  guesses(state.round, state.turn, state.hand(state.turn), luck)
}

test "a guess at the true cards plays and scores as the game does" (
  voice_count: VoiceCount,
  seed: u32,
) {
  var rng = random.new(seed)
  var state = Game(voice_count, seeded_deck(edit rng), rng.below(voice_count))
  while not state.is_over() {
    var guess = guesses_at(state, seed)[0]
    before = copy state.scores
    for _ in 0..laps * voice_count {
      move = rng.choice(state.legal_moves()) else break
      guess.hands[state.turn].copy_from(state.hand(state.turn))
      expect guess.best_move() == state.best_move()

      guess.make(move)
      _ = state.make(state.turn, move)
      expect guess.turn == state.turn and guess.beats_written == state.round.tune.beats_written
      expect List.filled_by(voice_count, seat => before[seat] + guess.gains[seat]) == state.scores
    }
  }
}

test "a guess keeps the player's hand, and deals nobody a card that has been seen" (luck: Int) {
  // The deck has one card of four beats for each pitch.
  var state = dealt(2, "C4 E4 F4 G4 A4  D4 C1 C1 C1 C1", others: "B4")
  play(edit state, "C4 D4")
  for guess in guesses_at(state, luck) {
    expect guess.hands[0][..] == state.hand(0)
    expect (guess.hands[1][..] + guess.deck[..]).all(unseen => unseen.length < 4)
  }
}

test "the card that's played in a guess is replaced by the next of its deck" {
  var guess = guesses_at(dealt(2, "C1 D1 E1 F1 G1"), 0)[0]
  guess.make(:play(card("D1")))
  next = guess.hands[1][0]
  guess.make(:play(next))
  expect guess.hands[0][1] == guess.deck[0] and guess.hands[1][0] == guess.deck[1]
}
