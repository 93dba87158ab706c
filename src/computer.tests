import ./fixtures { card, dealt, play, seeded_deck }
import ./round { VoiceCount }

// Bar 1 is a C4 and bar 2 is a G4. The first player then holds C1, D1, E2, G4 and A3.
fn at_bar_three() -> Game {
  var state = dealt(2, "C4 D1 E2 G4 A3  G4 F1 F2 B1 B2", others: "C1")
  play(edit state, "C4 G4")
  state
}

test "normal plays the card that scores most" (luck: Int) {
  expect choose(:normal, at_bar_three(), luck) == :play(card("A3"))
}

test "easy is as likely to play any card that fits" {
  state = at_bar_three()
  moves = List.filled_by(1000, luck => choose(:easy, state, luck))

  // Each count is 200 on average, and these bounds are four standard deviations from that.
  for label in "C1 D1 E2 G4 A3".words() {
    expect 150 <= moves.count(move => move == :play(card(label))) <= 250
  }
}

test "every level rests when nothing fits, and otherwise plays, even into a clash" (luck: Int) {
  level = each(Level.all)
  (first_card, expected) = each(("C2", Move.rest), ("B1", Move.play(card("B1"))))
  var state = dealt(2, "C4 E3 F1 F1 F1  {first_card} D2 E3 G4 A3", others: "G4")
  play(edit state, "C4 G4 E3")
  expect choose(level, state, luck) == expected
}

test "with the same luck, no choice depends on the deck or on another player's cards" (
  voice_count: VoiceCount,
  seed: u32,
) {
  var rng = random.new(seed)
  var state = each(at_bar_three(), Game(voice_count, seeded_deck(edit rng), 0))
  while not state.is_over() {
    var twin = copy state
    spare = seeded_deck(edit rng)
    game.change_hidden_cards(
      edit twin,
      state.turn,
      seat => copy spare[5 * seat..5 * seat + 5],
      0,
      edit rng,
    )

    luck = rng.below(1 << 62)
    moves = Level.all.map(level => choose(level, state, luck))
    expect moves == Level.all.map(level => choose(level, twin, luck))
    expect moves.all(move => state.legal_moves().has(move))
    _ = state.make(state.turn, moves[rng.below(moves.size)])
  }
}

test "of two cards that score alike, hard plays the one that leaves no reply" (luck: Int) {
  // In the last bar, A2 and G4 both score 16, but the A2 leaves two beats for the other player.
  var state = dealt(2, "C4 C4 C4 C4 C4  C4 A2 G4 C4 C4")
  play(edit state, "C4 ".repeat(11))
  expect choose(:normal, state, luck) == :play(card("A2"))
  expect choose(:hard, state, luck) == :play(card("G4"))
}
