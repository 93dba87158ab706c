// Turns, hands and scores.
import ./cards { Card, Deck, Stock }
import ./judge { Ruling, earnings, gain, judge, notes_score_as_they_sound }
import ./round { Round, VoiceCount }
import ./tune { Note, Voice }

pub const hand_size = 5
const swaps_per_game = 2

pub type Move = play(Card) | rest

pub type Illegal = game_is_over | out_of_turn | not_in_hand | too_long | has_a_note | no_swaps_left

// A move as it was made, or as it would be.
pub data Outcome { note: Note, rulings: List<Ruling> }

pub type Game {
  pub readonly round: Round,
  pub readonly turn: Voice,
  pub readonly scores: List<Int>,
  pub readonly swaps_left: List<Int>,
  hands: List<List<Card>>,
  stock: Stock,
}
  claim @turn < @round.voice_count
  claim @scores.size == @round.voice_count and @hands.size == @round.voice_count
  claim @swaps_left.size == @round.voice_count and every left in @swaps_left { 0 <= left <= 2 }
  claim every hand in @hands { hand.size == hand_size }
  // Five hands leave 52 cards, and a move uses one at most, so even the last beat has five to draw.
  claim @stock.size() >= 52 - @round.tune.beats_written

pub fn Game.new(voice_count: VoiceCount, deck: Deck, opener: Voice) -> Game {
  require opener < voice_count
  claim result.round.voice_count == voice_count and result.round.tune.beats_written == 0
  claim result.turn == opener and every score in result.scores { score == 0 }
  claim every left in result.swaps_left { left == 2 }

  // Each card of the deck goes to one place.
  claim every seat in 0..voice_count { result.hands[seat] == deck[5 * seat..5 * seat + 5] }
  claim result.stock.deck == deck[5 * voice_count..] and result.stock.aside.is_empty()

  Game {
    round: Round { voice_count },
    turn: opener,
    scores: List.filled(voice_count, 0),
    swaps_left: List.filled(voice_count, swaps_per_game),
    hands: List.filled_by(voice_count, seat => copy deck[seat * hand_size..(seat + 1) * hand_size]),
    stock: Stock(deck[voice_count * hand_size..]),
  }
}

pub fn Game.is_over(self) -> Bool { @round.tune.is_complete() }

pub fn Game.hand(self, player: Voice) -> [Card] { @hands[player] }

// Whether two games differ only in the hands, the swaps and the stock.
pub spec fn Game.has_same_table(self, other: Game) -> Bool {
  identical(@round, other.round) and @turn == other.turn and @scores == other.scores
}

pub spec fn Game.has_same_hand(self, other: Game, seat: Int) -> Bool {
  @hands.get(seat) == other.hands.get(seat)
}

// Whether the next `count` cards to be drawn are the same.
pub spec fn Game.has_same_draws(self, other: Game, count: Size) -> Bool {
  @stock.in_order().last_items(count) == other.stock.in_order().last_items(count)
}

// Returns why a move isn't allowed, or none if it is.
fn Game.objection(self, player: Voice, move: Move) -> Illegal? {
  if @is_over() { return :game_is_over }
  if player != @turn { return :out_of_turn }

  match move {
    :play(card) if not @hands[player].has(card) => :not_in_hand
    :play(card) if not @round.tune.fits(card.length) => :too_long
    :rest if @hands[player].any(card => @round.tune.fits(card.length)) => :has_a_note
    :play(_) | :rest => none
  }
}

// What the player whose turn it is may do.
pub fn Game.legal_moves(self) -> List<Move> {
  // Nobody is ever stuck.
  claim result.is_empty() == @is_over()
  claim every move: Move { result.has(move) == is_legal(self, @turn, move) }

  if @is_over() { return [] }
  fitting = @hands[@turn].filter(card => @round.tune.fits(card.length))
  if fitting.is_empty() { [:rest] } else { fitting.map(card => Move.play(card)) }
}

spec fn is_legal(game: Game, player: Voice, move: Move) -> Bool {
  left_in_bar = 4 - game.round.tune.beats_written % 4
  game.round.tune.beats_written < 48 and player == game.turn and match move {
    :play(card) => game.hands[player].has(card) and card.length <= left_in_bar
    :rest => every card in game.hands[player] { card.length > left_in_bar }
  }
}

// However many swaps there have been, a player who may play a card has one to draw.
pub proof fn there_is_always_a_card_to_draw(game: Game, card: Card) {
  require is_legal(game, game.turn, :play(card))
  claim game.stock.size() > 0
}

// Says what a move would do, without making it.
pub fn Game.preview(self, player: Voice, move: Move) -> Outcome fails Illegal {
  claim succeeds == is_legal(self, player, move)
  claim if fails Illegal(reason) { reason == @objection(player, move) }

  if @objection(player, move) is some(reason) { fail reason }
  start = @round.tune.beats_written
  note = match move {
    :play(card) => Note { start, length: card.length, pitch: card.pitch, writer: player }
    :rest => Note { start, length: 1, pitch: none, writer: player }
  }

  Outcome { note, rulings: judge(@round, note) }
}

pub fn Game.make(edit self, player: Voice, move: Move) -> Outcome fails Illegal {
  claim succeeds == is_legal(old self, player, move)
  claim if fails { identical(self, old self) }
  claim if fails Illegal(reason) { reason == @objection(player, move) }
  claim if succeeds {
    @round.tune.notes == old @round.tune.notes + [result.note]
      and @round.tune.beats_written > old @round.tune.beats_written
      and @turn == (player + 1) % @round.voice_count
  }

  claim if succeeds and move is :play(card) {
    result.note.pitch == card.pitch and result.note.length == card.length
  }

  claim if succeeds and move is :rest { result.note.pitch is none and result.note.length == 1 }
  claim if succeeds {
    result.note.writer == player
      and result.note.start == old @round.tune.beats_written
      and result.note.end() == @round.tune.beats_written
      and @round.voice_count == old @round.voice_count
  }

  // The card that's played leaves the game, the next card comes in, and the others stay.
  claim if succeeds and move is :play(card) {
    (old @hands)[player].find(card) is some(at)
      and (old @stock).in_order().last() is some(drawn)
      and (old @stock).in_order() == @stock.in_order() + [drawn]
      and @stock.aside == if (old @stock).deck.is_empty() { [] } else { (old @stock).aside }
      and @hands[player] == (old @hands)[player].with_item_at(at, drawn)
  }

  claim if move is :rest { @hands == old @hands and @stock == old @stock }
  claim @swaps_left == old @swaps_left

  // Each score moves by just what the rulings say, and that's what the voices sound like.
  claim if succeeds {
    every someone in 0..@scores.size {
      @scores[someone] == (old @scores)[someone] + gain(result.rulings, player, someone)
        and @scores[someone] == (old @scores)[someone] + earnings(old @round, result.note, someone)
    }
  }

  // Another player's move never costs me points.
  claim every other in 0..@scores.size {
    if other != player { @scores[other] >= (old @scores)[other] }
  }

  claim if succeeds { result.rulings == judge(old @round, result.note) }
  claim every other in 0..@hands.size {
    if other != player { @hands[other] == (old @hands)[other] }
  }

  outcome = @preview(player, move)
  if move is :play(card) {
    at = @hands[player].find(card) else panic("a legal card is in its player's hand")
    @hands[player][at] = @stock.draw(1)[0]
  }

  for someone in 0..@round.voice_count {
    proof notes_score_as_they_sound(@round, outcome.note, someone)
    @scores[someone] += gain(outcome.rulings, player, someone)
  }

  @round.tune.add(outcome.note)
  @turn = (player + 1) % @round.voice_count
  outcome
}

// Draws a new hand for a player, and then puts their old one aside. It isn't a move. `below(n)`
// draws a number from 0 to n - 1.
pub fn Game.swap(edit self, player: Voice, below: fn(Int) -> Int) fails Illegal {
  // On my turn, a swap that I have left is never refused.
  claim succeeds
    == (not (old self).is_over() and player == old @turn and (old @swaps_left)[player] > 0)
  claim if fails { identical(self, old self) }
  claim if fails Illegal(reason) {
    (reason is :game_is_over) == @is_over()
      and (@is_over() or reason == if player == @turn { :no_swaps_left } else { :out_of_turn })
  }

  // Only the player's own hand and count change.
  claim @has_same_table(old self)
  claim if succeeds {
    @hands == (old @hands).with_item_at(player, @hands[player])
      and @swaps_left == (old @swaps_left).with_item_at(player, (old @swaps_left)[player] - 1)
  }

  // The new cards come from the deck, and from those that lay aside only if it runs out. The old
  // hand goes aside afterwards, so no card is lost or doubled, and none comes straight back.
  claim if succeeds and (old @stock).deck.size >= 5 {
    (old @stock).deck == @stock.deck + @hands[player]
      and is_permutation(@stock.aside, (old @stock).aside + (old @hands)[player])
  }

  claim if succeeds and (old @stock).deck.size < 5 {
    (old @stock).in_order() == @stock.deck + @hands[player]
      and is_permutation(@stock.aside, (old @hands)[player])
  }

  if @is_over() { fail Illegal.game_is_over }
  if player != @turn { fail Illegal.out_of_turn }
  if @swaps_left[player] == 0 { fail Illegal.no_swaps_left }

  old_hand = replace(edit @hands[player], @stock.draw(hand_size))
  @stock.put_aside(old_hand, below)
  @swaps_left[player] -= 1
}

// The move that scores most at once, for the player whose turn it is.
pub fn Game.best_move(self) -> Move {
  require not @is_over()
  claim is_legal(self, @turn, result)
  claim every move: Move {
    if is_legal(self, @turn, move) { @worth(move) <= @worth(result) }
  }

  @legal_moves().max_by(move => @worth(move)) else panic("there's always a legal move")
}

// What a legal move would score for the player whose turn it is.
fn Game.worth(self, move: Move) -> Int {
  claim @preview(@turn, move) returns outcome and result == earnings(@round, outcome.note, @turn)

  outcome = @preview(@turn, move) catch _ { panic("a legal move isn't refused") }
  proof notes_score_as_they_sound(@round, outcome.note, @turn)
  gain(outcome.rulings, @turn, @turn)
}

// Those who have the highest score.
pub fn Game.leaders(self) -> List<Voice> {
  claim every seat: Voice {
    result.has(seat) == (seat < @scores.size and every score in @scores { score <= @scores[seat] })
  }

  var leaders = List<Voice>()
  for seat in 0..@round.voice_count {
    if @scores[seat] == @scores.max() { leaders.push(seat) }
  }

  leaders
}
