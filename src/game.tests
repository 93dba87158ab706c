import random
import ./fixtures { card, dealt, play, seeded_deck }

// Changes the cards that `viewer` can't see, for other modules' tests of secrecy. Each other hand
// becomes what `hand_of` gives, and the stock keeps only the next `kept` cards to be drawn.
pub fn change_hidden_cards(
  edit state: Game,
  viewer: Voice?,
  hand_of: fn(Voice) -> List<Card>,
  kept: Size,
  edit rng: random.Rng,
) {
  for seat in 0..state.hands.size {
    if seat != viewer { state.hands[seat] = hand_of(seat) }
  }

  var pile = state.stock.aside + state.stock.deck
  others = seeded_deck(edit rng)
  for at in 0..pile.size - kept { pile[at] = others[at] }
  state.stock = Stock(pile)
}

fn labels_of(pile: [Card]) -> Text { pile.map(held => held.label()).sorted().join(" ") }

// For a swap after which the order of the cards that lie aside doesn't matter.
fn unlucky(_count: Int) -> Int { 0 }

// Uses the swaps that are left to the player whose turn it is.
fn Game.swap_greedily(edit self, edit rng: random.Rng) {
  while @swaps_left[@turn] > 0 { @swap(@turn, n => rng.below(n)) }
}

// The move that uses up the deck fastest.
fn Game.shortest_move(self) -> Move {
  @legal_moves().min_by(move => if move is :play(held) { Int(held.length) } else { 0 })
    else panic("a player is stuck")
}

test "a card that's played is replaced, and the turn passes" {
  var game = dealt(2, "E2 E2 G1 A1 B1  D2 F1 G3 A4 B4")
  play(edit game, "E2")
  expect game.hand(0).map(held => held.label()) == ["C4", "E2", "G1", "A1", "B1"]
  expect game.turn == 1
}

test "the card that's played is the one that leaves, wherever it is in the hand" {
  var game = dealt(2, "D1 E1 F1 G1 A1  D2 F1 G3 A4 B4")
  played = each("D1", "E1", "F1", "G1", "A1")
  play(edit game, played)
  expect game.hand(0).map(held => held.label()).join(" ") == "D1 E1 F1 G1 A1".replace(played, "C4")
}

test "each illegal move is refused for its own reason" {
  var game = dealt(2, "E2 E2 G1 A1 B1  D2 F1 G3 A4 B4")
  play(edit game, "E2")
  expect game.make(0, :play(card("G1"))) fails :out_of_turn
  expect game.make(1, :play(card("G1"))) fails :not_in_hand
  expect game.make(1, :play(card("G3"))) fails :too_long
  expect game.make(1, :rest) fails :has_a_note
}

test "players with no card that fits rest for a beat each" {
  var game = dealt(2, "E2 E2 G2 A2 B2  D3 F3 G3 A4 B4")
  play(edit game, "E2 rest rest")
  expect game.round.tune.beats_written == 4
  expect game.make(1, :rest) fails :has_a_note
}

test "a chord scores for its player, and a clash with one's own note pays nobody" {
  var game = dealt(2, "B4 E4 E4 E4 E4  C2 D2 F2 G2 A2")
  play(edit game, "B4 D2 rest rest E4")
  expect game.scores == [8, 0]
  play(edit game, "C4")
  expect game.scores == [8, -8]
}

test "a trap that's sprung moves points from one player to another" {
  var game = dealt(2, "B4 E2 E4 E4 E4  C2 D2 F2 G2 A2")
  play(edit game, "B4 D2 E2 F2")
  expect game.scores == [8, -8]
  expect game.leaders() == [0]
}

test "the best move is the legal one that scores most" {
  var game = dealt(2, "C4 D2 G4 E3 C1  F4 G4 B4 D4 F4")
  play(edit game, "C4 F4")
  expect game.best_move() == :play(card("E3"))
  play(edit game, "E3")
  expect game.best_move() == :rest
}

test "a tie has several leaders" { expect dealt(3, "").leaders() == [0, 1, 2] }

test "no card is lost or doubled in a game" (voice_count: VoiceCount, seed: u32) {
  var rng = random.new(seed), played = List<Card>()
  deck = seeded_deck(edit rng)
  var game = Game(voice_count, deck, 0)
  while rng.choice(game.legal_moves()) is some(move) {
    _ = game.make(game.turn, move)
    if move is :play(laid) { played.push(laid) }
    everywhere = played + game.stock.deck + game.hands.flat_map(hand => copy hand)
    expect everywhere.map(one => one.label()).sorted() == deck.map(one => one.label()).sorted()
  }
}

test "a game of any legal moves ends with twelve full bars" (voice_count: VoiceCount, seed: u32) {
  var rng = random.new(seed)
  var game = Game(voice_count, seeded_deck(edit rng), rng.below(voice_count))
  while rng.choice(game.legal_moves()) is some(move) { _ = game.make(game.turn, move) }

  for bar in 0..12 {
    expect game.round.tune.notes.filter(note => note.bar() == bar).sum(note => note.length) == 4
  }

  expect game.make(game.turn, :rest) fails :game_is_over
}

test "a swap takes the deck's top five cards, and leaves the table and the other hand alone" {
  var game = dealt(2, "C1 C2 D1 E3 G4  D2 F1 G3 A4 B4", next: "A1 A2 B2 F1 F3 E1")
  before = copy game
  game.swap(0, unlucky)
  expect labels_of(game.hand(0)) == "A1 A2 B2 F1 F3" and game.hand(1) == before.hand(1)
  expect game.round == before.round and game.turn == 0 and game.scores == [0, 0]
  expect game.swaps_left == [1, 2]

  play(edit game, "A2")
  expect labels_of(game.hand(0)) == "A1 B2 E1 F1 F3"
}

test "each player has two swaps, for their own turns" {
  var game = dealt(2, "")
  for _ in 0..2 { game.swap(0, unlucky) }
  expect game.swap(0, unlucky) fails :no_swaps_left
  expect game.swap(1, unlucky) fails :out_of_turn
  play(edit game, "C4")
  expect game.swap(0, unlucky) fails :out_of_turn
  game.swap(1, unlucky)
  play(edit game, "C4 ".repeat(11))
  expect game.swap(0, unlucky) fails :game_is_over
}

test "the tenth swap draws the deck's last three cards, and two that were put aside before it" (
  seed: u32,
) {
  var rng = random.new(seed), sizes = List<Int>()
  var game = dealt(5, "", others: "C1", next: "D1 ".repeat(44) + "G4 E1 E1 E1 E1  A1 A2 A3")
  for _ in 0..4 {
    game.swap_greedily(edit rng)
    play(edit game, "D1")
    sizes.push(game.stock.deck.size)
  }

  expect sizes == [41, 30, 19, 8]
  game.swap(4, n => rng.below(n))
  expect labels_of(game.hand(4)) == "E1 E1 E1 E1 G4"
  expect game.stock.deck.size == 3 and game.stock.aside.size == 45

  game.swap(4, n => rng.below(n))
  expect labels_of(game.hand(4)) is "A1 A2 A3 C1 C1" | "A1 A2 A3 C1 D1" | "A1 A2 A3 D1 D1"
  expect game.stock.deck.size == 43 and labels_of(game.stock.aside) == "E1 E1 E1 E1 G4"
  expect game.swap(4, unlucky) fails :no_swaps_left
}

test "there are cards for both swaps on the last beat, even if every note has had one beat" {
  var game = dealt(5, "", others: "C1"), rng = random.new(1)
  play(edit game, "C1 ".repeat(47))
  game.swap_greedily(edit rng)
  play(edit game, "C1")
  expect game.is_over() and game.stock.size() == 4
}

// A model of where the cards are, which leaves out the order of the deck. Those that lie aside
// become the deck only when a draw needs more than it has.
data Piles { deck: List<Card>, aside: List<Card> = [], has_reshuffled: Bool = false }

fn take_out(edit pile: List<Card>, taken: [Card]) {
  for one in taken {
    _ = pile.remove(pile.find(one) else panic("{one.label()} isn't there"))
  }
}

fn Piles.draw(edit self, take drawn: List<Card>) {
  if drawn.size > @deck.size {
    take_out(edit drawn, @deck)
    self = Piles { deck: @aside, has_reshuffled: true }
  }

  take_out(edit @deck, drawn)
}

test "whenever players swap, each has two, and cards come back only once the deck is empty" (
  voice_count: VoiceCount,
  seed: u32,
) {
  var rng = random.new(seed), played = List<Card>()
  deck = seeded_deck(edit rng)
  patience = each(1, 3, 8)
  var game = Game(voice_count, deck, rng.below(voice_count))
  var piles = Piles { deck: deck[5 * voice_count..] }, swaps = List.filled(voice_count, 0)
  while not game.is_over() {
    seat = game.turn
    var hand = copy game.hand(seat)
    if swaps[seat] < 2 and rng.below(patience) == 0 {
      game.swap(seat, n => rng.below(n))
      swaps[seat] += 1
      piles.draw(game.hand(seat))
      piles.aside += hand
    } else {
      if swaps[seat] == 2 { expect game.swap(seat, unlucky) fails :no_swaps_left }
      move = game.shortest_move()
      _ = game.make(seat, move)
      :play(laid) = move else continue

      played.push(laid)
      take_out(edit hand, [laid])
      var drawn = copy game.hand(seat)
      take_out(edit drawn, hand)
      piles.draw(drawn)
    }

    expect labels_of(game.stock.deck) == labels_of(piles.deck)
    expect labels_of(game.stock.aside) == labels_of(piles.aside)
    expect labels_of(played + piles.deck + piles.aside + game.hands.join([])) == labels_of(deck)
  }

  expect voice_count > 2 or not piles.has_reshuffled
}
