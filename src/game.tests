import random
import ./fixtures { card, dealt, play, seeded_deck }

test "a card that's played is replaced, and the turn passes" {
  var game = dealt(2, "E2 E2 G1 A1 B1  D2 F1 G3 A4 B4")
  play(edit game, "E2")
  expect game.hand(0).map(held => held.label()) == ["C4", "E2", "G1", "A1", "B1"]
  expect game.turn == 1
}

test "the card that's played is the one that leaves, wherever it is in the hand" {
  var game = dealt(2, "D1 E1 F1 G1 A1  D2 F1 G3 A4 B4")
  played = each("D1", "E1", "F1", "G1", "A1")
  play(edit game, played)
  expect game.hand(0).map(held => held.label()).join(" ") == "D1 E1 F1 G1 A1".replace(played, "C4")
}

test "each illegal move is refused for its own reason" {
  var game = dealt(2, "E2 E2 G1 A1 B1  D2 F1 G3 A4 B4")
  play(edit game, "E2")
  expect game.make(0, :play(card("G1"))) fails :out_of_turn
  expect game.make(1, :play(card("G1"))) fails :not_in_hand
  expect game.make(1, :play(card("G3"))) fails :too_long
  expect game.make(1, :rest) fails :has_a_note
}

test "players with no card that fits rest for a beat each" {
  var game = dealt(2, "E2 E2 G2 A2 B2  D3 F3 G3 A4 B4")
  play(edit game, "E2 rest rest")
  expect game.round.tune.beats_written == 4
  expect game.make(1, :rest) fails :has_a_note
}

test "a chord scores for its player, and a clash with one's own note pays nobody" {
  var game = dealt(2, "B4 E4 E4 E4 E4  C2 D2 F2 G2 A2")
  play(edit game, "B4 D2 rest rest E4")
  expect game.scores == [8, 0]
  play(edit game, "C4")
  expect game.scores == [8, -8]
}

test "a trap that's sprung moves points from one player to another" {
  var game = dealt(2, "B4 E2 E4 E4 E4  C2 D2 F2 G2 A2")
  play(edit game, "B4 D2 E2 F2")
  expect game.scores == [8, -8]
  expect game.leaders() == [0]
}

test "the best move is the legal one that scores most" {
  var game = dealt(2, "C4 D2 G4 E3 C1  F4 G4 B4 D4 F4")
  play(edit game, "C4 F4")
  expect game.best_move() == :play(card("E3"))
  play(edit game, "E3")
  expect game.best_move() == :rest
}

test "a tie has several leaders" { expect dealt(3, "").leaders() == [0, 1, 2] }

test "no card is lost or doubled in a game" (voice_count: VoiceCount, seed: u32) {
  var rng = random.new(seed), played = List<Card>()
  deck = seeded_deck(edit rng)
  var game = Game(voice_count, deck, 0)
  while rng.choice(game.legal_moves()) is some(move) {
    _ = game.make(game.turn, move)
    if move is :play(laid) { played.push(laid) }
    everywhere = played + game.deck + game.hands.flat_map(hand => copy hand)
    expect everywhere.map(one => one.label()).sorted() == deck.map(one => one.label()).sorted()
  }
}

test "a tune takes 38 notes at most, and fewer as its beats and its one-beat cards are used" {
  var rng = random.new(1)
  expect Game(5, seeded_deck(edit rng), 0).unplayed_shorts == 28
  expect most_notes(48, 28) == 38 and most_notes(47, 28) == 37 and most_notes(20, 28) == 20

  var game = dealt(2, "E2 E2 G1 A1 B1  D2 F1 G3 A4 B4")
  play(edit game, "G1 F1 E2")
  expect game.unplayed_shorts == 2
}

test "a game of any legal moves ends with twelve full bars" (voice_count: VoiceCount, seed: u32) {
  var rng = random.new(seed)
  var game = Game(voice_count, seeded_deck(edit rng), rng.below(voice_count))
  while rng.choice(game.legal_moves()) is some(move) { _ = game.make(game.turn, move) }

  for bar in 0..12 {
    expect game.round.tune.notes.filter(note => note.bar() == bar).sum(note => note.length) == 4
  }

  expect game.make(game.turn, :rest) fails :game_is_over
}

fn labels_of(pile: [Card]) -> Text { pile.map(held => held.label()).sorted().join(" ") }

test "a swap takes the deck's top five cards, and leaves the table and the other hand alone" {
  var game = dealt(2, "C1 C2 D1 E3 G4  D2 F1 G3 A4 B4", next: "A1 A2 B2 F1 F3 E1")
  before = copy game
  game.swap(0)
  expect labels_of(game.hand(0)) == "A1 A2 B2 F1 F3" and game.hand(1) == before.hand(1)
  expect game.round == before.round and game.turn == 0 and game.scores == [0, 0]
  expect game.swaps_left == [1, 2]

  play(edit game, "A2")
  expect labels_of(game.hand(0)) == "A1 B2 E1 F1 F3"
}

test "each player has two swaps, for their own turns" {
  var game = dealt(2, "")
  for _ in 0..2 { game.swap(0) }
  expect game.swap(0) fails :no_swaps_left
  expect game.swap(1) fails :out_of_turn
  play(edit game, "C4")
  expect game.swap(0) fails :out_of_turn
  game.swap(1)
  play(edit game, "C4 ".repeat(11))
  expect game.swap(0) fails :game_is_over
}

// Swaps for the player whose turn it is, for as long as that's allowed. Returns what's put aside.
fn Game.swap_greedily(edit self) -> List<Card> {
  var aside = List<Card>()
  loop {
    hand = copy @hand(@turn)
    @swap(@turn) catch _ { return aside }
    aside += hand
  }
}

// The move that uses up the deck fastest.
fn Game.shortest_move(self) -> Move {
  @legal_moves().min_by(move => if move is :play(held) { Int(held.length) } else { 0 })
    else panic("a player is stuck")
}

test "the deck spares just the cards that the tune can't need" {
  (voice_count, spared) = each((2, 4), (3, 4), (4, 3), (5, 2))
  var rng = random.new(1)
  var game = Game(voice_count, seeded_deck(edit rng), 0)
  for seat in 0..voice_count {
    game.turn = seat
    _ = game.swap_greedily()
  }

  expect game.swaps_left.sum(left => 2 - left) == spared
}

test "a swap that the deck can't spare costs nothing, and may be made later" {
  // As in the real deck, 28 cards have one beat.
  var game = dealt(5, "C1 C1 C1 C1 C1  C4 C1 C1 C1 C1  C4 C1 C1 C1 C1", next: "C1 ".repeat(15))
  for _ in 0..2 { game.swap(0) }
  expect game.swap(0) fails :no_swaps_left
  play(edit game, "C1")
  expect game.swap(1) fails :deck_is_low
  expect game.swaps_left == [0, 2, 2, 2, 2]

  play(edit game, "C1 C1 rest C4 C1")
  game.swap(1)
}

test "the tune can take all 38 cards that the deck kept back" {
  // The first player puts aside ten long cards, and the tune gets all 28 that have one beat.
  var game = dealt(5, "C4 ".repeat(5) + "C1 ".repeat(20), "C2", "C4 ".repeat(5) + "C1 ".repeat(8))
  _ = game.swap_greedily()
  while not game.is_over() { _ = game.make(game.turn, game.shortest_move()) }
  expect game.round.tune.notes.size == 38 and game.deck.size == 4
}

test "however greedily players swap, the tune is finished and no card is dealt twice" (
  voice_count: VoiceCount,
  seed: u32,
) {
  var rng = random.new(seed), gone = List<Card>(), swaps = List.filled(voice_count, 0)
  deck = seeded_deck(edit rng)
  var game = Game(voice_count, deck, rng.below(voice_count))
  while not game.is_over() {
    aside = game.swap_greedily()
    gone += aside
    swaps[game.turn] += aside.size / 5

    move = game.shortest_move()
    _ = game.make(game.turn, move)
    if move is :play(laid) { gone.push(laid) }
    expect labels_of(gone + game.deck + game.hands.flat_map(hand => copy hand)) == labels_of(deck)
  }

  expect swaps.all(count => if voice_count == 2 { count == 2 } else { count <= 2 })
}

test "one person among computers has both swaps, whenever they ask" (
  voice_count: VoiceCount,
  seed: u32,
) {
  var rng = random.new(seed)
  var game = Game(voice_count, seeded_deck(edit rng), rng.below(voice_count))
  while not game.is_over() {
    if game.turn == 0 {
      var trial = copy game
      _ = trial.swap_greedily()
      expect trial.swaps_left[0] == 0
      if game.swaps_left[0] > 0 and rng.below(4) == 0 { game.swap(0) }
    }

    _ = game.make(game.turn, game.shortest_move())
  }
}

// Swaps every hand but one for the cards that `hand_of` gives, and changes the deck below its top
// `kept` cards.
pub fn disguise(
  edit state: Game,
  shown: Voice?,
  hand_of: fn(Voice) -> List<Card>,
  kept: Size,
  edit rng: random.Rng,
) {
  for seat in 0..state.hands.size {
    if seat != shown { state.hands[seat] = hand_of(seat) }
  }

  others = seeded_deck(edit rng)
  for at in 0..state.deck.size - kept { state.deck[at] = others[at] }
}
