// Turns, hands and scores.
import ./cards { Card, Deck }
import ./judge { Ruling, earnings, gain, judge, notes_score_as_they_sound }
import ./round { Round, VoiceCount }
import ./tune { Note, Voice, beat_count }

pub const hand_size = 5
const swaps_per_game = 2

pub type Move = play(Card) | rest

pub type Illegal =
  | game_is_over
  | out_of_turn
  | not_in_hand
  | too_long
  | has_a_note
  | no_swaps_left
  | deck_is_low

// A move as it was made, or as it would be.
pub data Outcome { note: Note, rulings: List<Ruling> }

pub type Game {
  pub readonly round: Round,
  pub readonly turn: Voice,
  pub readonly scores: List<Int>,
  pub readonly swaps_left: List<Int>,
  hands: List<List<Card>>,
  deck: List<Card>,
  // How many one-beat cards haven't been played, which anyone can tell from the tune.
  unplayed_shorts: Int,
}
  claim @turn < @round.voice_count
  claim @scores.size == @round.voice_count and @hands.size == @round.voice_count
  claim @swaps_left.size == @round.voice_count and every left in @swaps_left { 0 <= left <= 2 }
  claim every hand in @hands { hand.size == hand_size }
  claim @unplayed_shorts >= shorts_in(@deck) + @hands.sum(hand => shorts_in(hand))
  // The deck can't run out, even if the tune takes as many notes as it can.
  claim @deck.size >= most_notes(beat_count - @round.tune.beats_written, @unplayed_shorts)

fn shorts_in(pile: [Card]) -> Int { pile.count(card => card.length == 1) }

// How many notes fit in these beats, if only `shorts` of them can be shorter than two beats.
fn most_notes(beats: Int, shorts: Int) -> Int { min(beats, (beats + shorts) / 2) }

pub fn Game.new(voice_count: VoiceCount, deck: Deck, opener: Voice) -> Game {
  require opener < voice_count
  claim result.round.voice_count == voice_count and result.round.tune.beats_written == 0
  claim result.turn == opener and every score in result.scores { score == 0 }
  claim every left in result.swaps_left { left == 2 }

  // Each card of the deck goes to one place.
  claim every seat in 0..voice_count { result.hands[seat] == deck[5 * seat..5 * seat + 5] }
  claim result.deck == deck[5 * voice_count..]
  claim result.unplayed_shorts == deck.count(card => card.length == 1)

  Game {
    round: Round { voice_count },
    turn: opener,
    scores: List.filled(voice_count, 0),
    swaps_left: List.filled(voice_count, swaps_per_game),
    hands: List.filled_by(voice_count, seat => copy deck[seat * hand_size..(seat + 1) * hand_size]),
    deck: copy deck[voice_count * hand_size..],
    unplayed_shorts: shorts_in(deck),
  }
}

pub fn Game.is_over(self) -> Bool { @round.tune.is_complete() }

pub fn Game.hand(self, player: Voice) -> [Card] { @hands[player] }

// Whether two games differ only in the hands and the deck.
pub spec fn Game.has_same_table(self, other: Game) -> Bool {
  identical(@round, other.round) and @turn == other.turn and @scores == other.scores
}

pub spec fn Game.has_same_hand(self, other: Game, seat: Int) -> Bool {
  @hands.get(seat) == other.hands.get(seat)
}

pub spec fn Game.has_same_top_card(self, other: Game) -> Bool { @deck.last() == other.deck.last() }

// These counts follow from the moves and swaps that everyone has been told of.
pub spec fn Game.has_same_counts(self, other: Game) -> Bool {
  @swaps_left == other.swaps_left
    and @deck.size == other.deck.size
    and @unplayed_shorts == other.unplayed_shorts
}

pub spec fn Game.has_same_top_five(self, other: Game) -> Bool {
  @deck.last_items(5) == other.deck.last_items(5)
}

// Returns why a move isn't allowed, or none if it is.
fn Game.objection(self, player: Voice, move: Move) -> Illegal? {
  if @is_over() { return :game_is_over }
  if player != @turn { return :out_of_turn }

  match move {
    :play(card) if not @hands[player].has(card) => :not_in_hand
    :play(card) if not @round.tune.fits(card.length) => :too_long
    :rest if @hands[player].any(card => @round.tune.fits(card.length)) => :has_a_note
    :play(_) | :rest => none
  }
}

// What the player whose turn it is may do.
pub fn Game.legal_moves(self) -> List<Move> {
  // Nobody is ever stuck.
  claim result.is_empty() == @is_over()
  claim every move: Move { result.has(move) == is_legal(self, @turn, move) }

  if @is_over() { return [] }
  fitting = @hands[@turn].filter(card => @round.tune.fits(card.length))
  if fitting.is_empty() { [:rest] } else { fitting.map(card => Move.play(card)) }
}

spec fn is_legal(game: Game, player: Voice, move: Move) -> Bool {
  left_in_bar = 4 - game.round.tune.beats_written % 4
  game.round.tune.beats_written < 48 and player == game.turn and match move {
    :play(card) => game.hands[player].has(card) and card.length <= left_in_bar
    :rest => every card in game.hands[player] { card.length > left_in_bar }
  }
}

// However many swaps there have been, a player who may play a card has one to draw.
pub proof fn the_deck_never_runs_out(game: Game, card: Card) {
  require is_legal(game, game.turn, :play(card))
  claim game.deck.size > 0
}

// Says what a move would do, without making it.
pub fn Game.preview(self, player: Voice, move: Move) -> Outcome fails Illegal {
  claim succeeds == is_legal(self, player, move)
  claim if fails Illegal(reason) { reason == @objection(player, move) }

  if @objection(player, move) is some(reason) { fail reason }
  start = @round.tune.beats_written
  note = match move {
    :play(card) => Note { start, length: card.length, pitch: card.pitch, writer: player }
    :rest => Note { start, length: 1, pitch: none, writer: player }
  }

  Outcome { note, rulings: judge(@round, note) }
}

pub fn Game.make(edit self, player: Voice, move: Move) -> Outcome fails Illegal {
  claim succeeds == is_legal(old self, player, move)
  claim if fails { identical(self, old self) }
  claim if fails Illegal(reason) { reason == @objection(player, move) }
  claim if succeeds {
    @round.tune.notes == old @round.tune.notes + [result.note]
      and @round.tune.beats_written > old @round.tune.beats_written
      and @turn == (player + 1) % @round.voice_count
  }

  claim if succeeds and move is :play(card) {
    result.note.pitch == card.pitch and result.note.length == card.length
  }

  claim if succeeds and move is :rest { result.note.pitch is none and result.note.length == 1 }
  claim if succeeds {
    result.note.writer == player
      and result.note.start == old @round.tune.beats_written
      and result.note.end() == @round.tune.beats_written
      and @round.voice_count == old @round.voice_count
  }

  // The card that's played leaves the hand, the deck's top card comes in, and the others stay.
  claim if succeeds and move is :play(card) {
    (old @hands)[player].find(card) is some(at)
      and (old @deck).last() is some(drawn)
      and old @deck == @deck + [drawn]
      and @hands[player] == (old @hands)[player].with_item_at(at, drawn)
  }

  claim if move is :rest { @hands == old @hands and @deck == old @deck }
  claim @swaps_left == old @swaps_left
  claim if succeeds {
    @unplayed_shorts == old @unplayed_shorts - Int(move is :play(card) and card.length == 1)
  }

  // Each score moves by just what the rulings say, and that's what the voices sound like.
  claim if succeeds {
    every someone in 0..@scores.size {
      @scores[someone] == (old @scores)[someone] + gain(result.rulings, player, someone)
        and @scores[someone] == (old @scores)[someone] + earnings(old @round, result.note, someone)
    }
  }

  // Another player's move never costs me points.
  claim every other in 0..@scores.size {
    if other != player { @scores[other] >= (old @scores)[other] }
  }

  claim if succeeds { result.rulings == judge(old @round, result.note) }
  claim every other in 0..@hands.size {
    if other != player { @hands[other] == (old @hands)[other] }
  }

  outcome = @preview(player, move)
  if move is :play(card) {
    at = @hands[player].find(card) else panic("a legal card is in its player's hand")
    @hands[player][at] = @deck.pop() else panic("the deck outlasts the tune")
    if card.length == 1 { @unplayed_shorts -= 1 }
  }

  for someone in 0..@round.voice_count {
    proof notes_score_as_they_sound(@round, outcome.note, someone)
    @scores[someone] += gain(outcome.rulings, player, someone)
  }

  @round.tune.add(outcome.note)
  @turn = (player + 1) % @round.voice_count
  outcome
}

// Puts a player's cards aside for the rest of the game, and draws a new hand. It isn't a move.
pub fn Game.swap(edit self, player: Voice) fails Illegal {
  claim succeeds == may_swap(old self, player)

  // On my turn, a swap that I have left is never refused.
  claim if not (old self).is_over() and player == old @turn and (old @swaps_left)[player] > 0 {
    succeeds
  }

  claim if fails { identical(self, old self) }

  // Only the player's own hand and count change, and the new cards are the deck's top five.
  claim @has_same_table(old self) and @unplayed_shorts == old @unplayed_shorts
  claim if succeeds {
    old @deck == @deck + @hands[player]
      and @hands == (old @hands).with_item_at(player, @hands[player])
      and @swaps_left == (old @swaps_left).with_item_at(player, (old @swaps_left)[player] - 1)
  }

  if @is_over() { fail Illegal.game_is_over }
  if player != @turn { fail Illegal.out_of_turn }
  if @swaps_left[player] == 0 { fail Illegal.no_swaps_left }

  // Three players or more have enough swaps to take the cards that the tune needs.
  needed = most_notes(beat_count - @round.tune.beats_written, @unplayed_shorts)
  if @deck.size - hand_size < needed { fail Illegal.deck_is_low }

  @hands[player] = @deck.split_off(@deck.size - hand_size)
  @swaps_left[player] -= 1
}

// The cards that stay in the deck have to cover the beats that are left, either one beat at a time,
// or with every one-beat card and then two beats at a time.
spec fn may_swap(game: Game, player: Voice) -> Bool {
  beats = 48 - game.round.tune.beats_written
  kept = game.deck.size - 5
  beats > 0
    and player == game.turn
    and game.swaps_left[player] > 0
    and (kept >= beats or 2 * kept + 1 >= beats + game.unplayed_shorts)
}

// The move that scores most at once, for the player whose turn it is.
pub fn Game.best_move(self) -> Move {
  require not @is_over()
  claim is_legal(self, @turn, result)
  claim every move: Move {
    if is_legal(self, @turn, move) { @worth(move) <= @worth(result) }
  }

  @legal_moves().max_by(move => @worth(move)) else panic("there's always a legal move")
}

// What a legal move would score for the player whose turn it is.
fn Game.worth(self, move: Move) -> Int {
  claim @preview(@turn, move) returns outcome and result == earnings(@round, outcome.note, @turn)

  outcome = @preview(@turn, move) catch _ { panic("a legal move isn't refused") }
  proof notes_score_as_they_sound(@round, outcome.note, @turn)
  gain(outcome.rulings, @turn, @turn)
}

// Those who have the highest score.
pub fn Game.leaders(self) -> List<Voice> {
  claim every seat: Voice {
    result.has(seat) == (seat < @scores.size and every score in @scores { score <= @scores[seat] })
  }

  var leaders = List<Voice>()
  for seat in 0..@round.voice_count {
    if @scores[seat] == @scores.max() { leaders.push(seat) }
  }

  leaders
}
