import random
import ./fixtures { card, dealt, play, seeded_deck }

test "a card that's played is replaced, and the turn passes" {
  var game = dealt(2, "E2 E2 G1 A1 B1  D2 F1 G3 A4 B4")
  play(edit game, "E2")
  expect game.hand(0).map(held => held.label()) == ["C4", "E2", "G1", "A1", "B1"]
  expect game.turn == 1
}

test "the card that's played is the one that leaves, wherever it is in the hand" {
  var game = dealt(2, "D1 E1 F1 G1 A1  D2 F1 G3 A4 B4")
  played = each("D1", "E1", "F1", "G1", "A1")
  play(edit game, played)
  expect game.hand(0).map(held => held.label()).join(" ") == "D1 E1 F1 G1 A1".replace(played, "C4")
}

test "each illegal move is refused for its own reason" {
  var game = dealt(2, "E2 E2 G1 A1 B1  D2 F1 G3 A4 B4")
  play(edit game, "E2")
  expect game.make(0, :play(card("G1"))) fails :out_of_turn
  expect game.make(1, :play(card("G1"))) fails :not_in_hand
  expect game.make(1, :play(card("G3"))) fails :too_long
  expect game.make(1, :rest) fails :has_a_note
}

test "players with no card that fits rest for a beat each" {
  var game = dealt(2, "E2 E2 G2 A2 B2  D3 F3 G3 A4 B4")
  play(edit game, "E2 rest rest")
  expect game.round.tune.beats_written == 4
  expect game.make(1, :rest) fails :has_a_note
}

test "a chord scores for its player, and a clash with one's own note pays nobody" {
  var game = dealt(2, "B4 E4 E4 E4 E4  C2 D2 F2 G2 A2")
  play(edit game, "B4 D2 rest rest E4")
  expect game.scores == [8, 0]
  play(edit game, "C4")
  expect game.scores == [8, -8]
}

test "a trap that's sprung moves points from one player to another" {
  var game = dealt(2, "B4 E2 E4 E4 E4  C2 D2 F2 G2 A2")
  play(edit game, "B4 D2 E2 F2")
  expect game.scores == [8, -8]
  expect game.leaders() == [0]
}

test "the best move is the legal one that scores most" {
  var game = dealt(2, "C4 D2 G4 E3 C1  F4 G4 B4 D4 F4")
  play(edit game, "C4 F4")
  expect game.best_move() == :play(card("E3"))
  play(edit game, "E3")
  expect game.best_move() == :rest
}

test "a tie has several leaders" { expect dealt(3, "").leaders() == [0, 1, 2] }

test "no card is lost or doubled in a game" (voice_count: VoiceCount, seed: u32) {
  var rng = random.new(seed), played = List<Card>()
  deck = seeded_deck(edit rng)
  var game = Game(voice_count, deck, 0)
  while rng.choice(game.legal_moves()) is some(move) {
    _ = game.make(game.turn, move)
    if move is :play(laid) { played.push(laid) }
    everywhere = played + game.deck + game.hands.flat_map(hand => copy hand)
    expect everywhere.map(one => one.label()).sorted() == deck.map(one => one.label()).sorted()
  }
}

test "a tune takes 38 notes at most, and fewer as its beats and its one-beat cards are used" {
  var rng = random.new(1)
  expect Game(5, seeded_deck(edit rng), 0).unplayed_shorts == 28
  expect most_notes(48, 28) == 38 and most_notes(47, 28) == 37 and most_notes(20, 28) == 20

  var game = dealt(2, "E2 E2 G1 A1 B1  D2 F1 G3 A4 B4")
  play(edit game, "G1 F1 E2")
  expect game.unplayed_shorts == 2
}

test "a game of any legal moves ends with twelve full bars" (voice_count: VoiceCount, seed: u32) {
  var rng = random.new(seed)
  var game = Game(voice_count, seeded_deck(edit rng), rng.below(voice_count))
  while rng.choice(game.legal_moves()) is some(move) { _ = game.make(game.turn, move) }

  for bar in 0..12 {
    expect game.round.tune.notes.filter(note => note.bar() == bar).sum(note => note.length) == 4
  }

  expect game.make(game.turn, :rest) fails :game_is_over
}

// Swaps every hand but one for the cards that `hand_of` gives, and changes the deck below its top
// `kept` cards.
pub fn disguise(
  edit state: Game,
  shown: Voice?,
  hand_of: fn(Voice) -> List<Card>,
  kept: Size,
  edit rng: random.Rng,
) {
  for seat in 0..state.hands.size {
    if seat != shown { state.hands[seat] = hand_of(seat) }
  }

  others = seeded_deck(edit rng)
  for at in 0..state.deck.size - kept { state.deck[at] = others[at] }
}
