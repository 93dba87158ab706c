// How a hard computer thinks ahead. It guesses at the cards that it can't see, and plays on from
// each guess. This module is never given a Game, so it has no other hand or deck to look at.
import random
import ./cards { Card }
import ./game { Move, hand_size }
import ./judge
import ./music { Pitch }
import ./round { Round, min_voices }
import ./tune { Voice, bar_count, beat_count, beats_per_bar, max_voices }

// More of either wins a little more often, but every room waits while a computer thinks.
const guess_count = 24
const laps = 2  // how many times a guess is played around the table

const max_draws = laps * max_voices

// The move that leaves its player furthest ahead, over all of the guesses.
pub fn best_of(moves: [Move], round: Round, player: Voice, hand: [Card], luck: Int) -> Move {
  claim moves.has(result)

  games = guesses(round, player, hand, luck)
  moves.max_by(move => games.sum(guess => guess.lead_after(move)))
    else panic("there's always a legal move")
}

// A game as it might be. It scores as a Game does, but has no rulings to build or lists to copy.
type Guess {
  voice_count: Int,
  turn: Voice,
  beats_written: Int,
  written: [Sounding; beat_count],
  hands: [[Card; hand_size]; max_voices],
  deck: [Card; max_draws],
  drawn: Int = 0,
  gains: [Int; max_voices] = [0; max_voices],
}

// One beat of the tune, with what each pitch scores against it.
data Sounding { points: [i8; 7], writer: Voice }

const silence = Sounding { points: [0; 7], writer: 0 }

fn sounding(pitch: Pitch, writer: Voice) -> Sounding {
  Sounding { points: points_against[Int(pitch)], writer }
}

const points_against: List<[i8; 7]> = Pitch.all.map(pitch => {
  var points = [i8(0); 7]
  for other in Pitch.all { points[Int(other)] = i8(music.interval(other, pitch).points) }
  points
})

// An earlier bar that's sung along with a new note, and how much that counts for its player.
data Meeting { beats_back: Int, weight: Int }

// By the number of voices, and then the player. The nearest bar is first.
const all_meetings: List<List<List<Meeting>>> = List.filled_by(
  max_voices - min_voices + 1,
  extra => {
    List.filled_by(
      max_voices,
      player => meetings_of(Round { voice_count: min_voices + extra }, player),
    )
  },
)

fn meetings_of(round: Round, player: Voice) -> List<Meeting> {
  List
    .filled_by(bar_count, bars => Meeting {
      beats_back: bars * beats_per_bar,
      weight: judge.weight(round, player, bars, 0),
    })
    .filter(meeting => meeting.weight > 0)
}

// Deals the cards that the player hasn't seen to the other hands and the deck, in several ways.
fn guesses(round: Round, player: Voice, hand: [Card], luck: Int) -> List<Guess> {
  var written = [silence; beat_count], seen = copy hand
  for note in round.tune.notes {
    pitch = note.pitch else continue
    seen.push(Card { pitch, length: note.length })
    for beat in note.start..note.end() { written[beat] = sounding(pitch, note.writer) }
  }

  var unseen = cards.all_but(seen), rng = random.new(luck)
  var guess = Guess {
    voice_count: round.voice_count,
    turn: player,
    beats_written: round.tune.beats_written,
    written,
    hands: [[hand[0]; hand_size]; max_voices],
    deck: [hand[0]; max_draws],
  }

  // Each guess overwrites every hand, and the deck.
  List.filled_by(guess_count, _ => {
    rng.shuffle(edit unseen)
    guess.deck.copy_from(unseen[..max_draws])
    for seat in 0..max_voices {
      from = max_draws + seat * hand_size
      guess.hands[seat].copy_from(
        if seat == player { hand } else { unseen[from..from + hand_size] }
      )
    }

    guess
  })
}

// How far a move puts its player ahead of each of the others in all, if everyone then plays their
// best-scoring card.
fn Guess.lead_after(self, move: Move) -> Int {
  var trial = self
  trial.make(move)
  for _ in 1..laps * @voice_count {
    if trial.beats_written == beat_count { break }
    trial.make(trial.best_move())
  }

  trial.gains[..@voice_count].sum(gain => trial.gains[@turn] - gain)
}

fn Guess.best_move(self) -> Move {
  var best = Move.rest, most = Int.min_value()
  for card in @hands[@turn] {
    if card.length > beats_per_bar - @beats_written % beats_per_bar { continue }
    points = @worth(card)
    if points > most { (best, most) = (:play(card), points) }
  }

  best
}

fn Guess.make(edit self, move: Move) {
  match move {
    :rest => @beats_written += 1
    :play(card) => {
      var gains = @gains
      @each_overlap(card, (writer, points) => {
        gains[@turn] += points
        if writer != @turn { gains[writer] += max(-points, 0) }
      })

      @gains = gains
      for _ in 0..card.length {
        @written[@beats_written] = sounding(card.pitch, @turn)
        @beats_written += 1
      }

      at = @hands[@turn].find(card) else panic("a legal card is in its player's hand")
      @hands[@turn][at] = @deck[@drawn]
      @drawn += 1
    }
  }

  @turn = (@turn + 1) % @voice_count
}

// What a card would score for the player whose turn it is.
fn Guess.worth(self, card: Card) -> Int {
  var total = 0
  @each_overlap(card, (_, points) => { total += points })
  total
}

// Gives the writer of each earlier beat that may be sung during a card, and what the card scores
// against that beat.
inline fn Guess.each_overlap(self, card: Card, visit: fn(Voice, Int)) {
  meetings = all_meetings[@voice_count - min_voices][@turn]
  for beat in @beats_written..@beats_written + card.length {
    for meeting in meetings {
      if meeting.beats_back > beat { break }
      earlier = @written[beat - meeting.beats_back]
      visit(earlier.writer, Int(earlier.points[Int(card.pitch)]) * meeting.weight)
    }
  }
}
