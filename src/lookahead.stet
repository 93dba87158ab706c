// How a hard computer thinks ahead. It guesses at the cards that it can't see, and plays on from
// each guess. This module is never given a Game, so it has no other hand or deck to look at.
import arrays
import random
import ./cards { Card }
import ./game { Move, hand_size }
import ./judge
import ./music { Pitch }
import ./round { Round, min_voices }
import ./tune { Voice, bar_count, beat_count, beats_per_bar, max_voices }

// More of either wins a little more often, but every room waits while a computer thinks.
const guess_count = 24
const laps = 2  // how many times a guess is played around the table

const max_draws = laps * max_voices

// A game as it might be. It scores as a Game does, but has no rulings to build or lists to copy.
pub type Guess {
  voice_count: Int,
  turn: Voice,
  beats_written: Int,
  written: [Sounding?; beat_count],  // none for a rest, or a beat that's yet to be written
  hands: [[Card; hand_size]; max_voices],
  deck: [Card; max_draws],
  drawn: Int = 0,
  gains: [Int; max_voices] = [0; max_voices],
}

data Sounding { pitch: Pitch, writer: Voice }

// `judge.weight`, by the number of voices, the player and how many bars apart the two notes are.
const weights: List<List<List<Int>>> = List.filled_by(max_voices - min_voices + 1, extra => {
  List.filled_by(max_voices, player => List.filled_by(bar_count, distance => {
    judge.weight(Round { voice_count: min_voices + extra }, player, distance, 0)
  }))
})

// Deals the cards that the player hasn't seen to the other hands and the deck, in several ways.
pub fn guesses(round: Round, player: Voice, hand: [Card], luck: Int) -> List<Guess> {
  var written: [Sounding?; beat_count] = [none; beat_count], seen = copy hand
  for note in round.tune.notes {
    pitch = note.pitch else continue
    seen.push(Card { pitch, length: note.length })
    for beat in note.start..note.end() { written[beat] = Sounding { pitch, writer: note.writer } }
  }

  var unseen = cards.all_but(seen), rng = random.new(luck)
  List.filled_by(guess_count, _ => {
    rng.shuffle(edit unseen)
    Guess {
      voice_count: round.voice_count,
      turn: player,
      beats_written: round.tune.beats_written,
      written,
      hands: arrays.filled_by(seat => arrays.filled_by(at => {
        if seat == player { hand[at] } else { unseen[max_draws + seat * hand_size + at] }
      })),
      deck: arrays.filled_by(at => unseen[at]),
    }
  })
}

// How far a move puts its player ahead of each of the others in all, if everyone then plays their
// best-scoring card.
pub fn Guess.lead_after(self, move: Move) -> Int {
  var trial = self
  trial.make(move)
  for _ in 1..laps * @voice_count {
    if trial.beats_written == beat_count { break }
    trial.make(trial.best_move())
  }

  trial.gains[..@voice_count].sum(gain => trial.gains[@turn] - gain)
}

fn Guess.best_move(self) -> Move {
  var best = Move.rest, most = Int.min_value()
  for card in @hands[@turn] {
    if card.length > beats_per_bar - @beats_written % beats_per_bar { continue }
    points = @gains_from(card)[@turn]
    if points > most { (best, most) = (:play(card), points) }
  }

  best
}

fn Guess.make(edit self, move: Move) {
  match move {
    :rest => @beats_written += 1
    :play(card) => {
      for seat, gain in @gains_from(card) { @gains[seat] += gain }
      for _ in 0..card.length {
        @written[@beats_written] = Sounding { pitch: card.pitch, writer: @turn }
        @beats_written += 1
      }

      at = @hands[@turn].find(card) else panic("a legal card is in its player's hand")
      @hands[@turn][at] = @deck[@drawn]
      @drawn += 1
    }
  }

  @turn = (@turn + 1) % @voice_count
}

// What playing a card would add to each score.
fn Guess.gains_from(self, card: Card) -> [Int; max_voices] {
  var gains = [0; max_voices]
  by_distance = weights[@voice_count - min_voices][@turn]
  for distance in 1..=@beats_written / beats_per_bar {
    if by_distance[distance] == 0 { continue }
    from = @beats_written - distance * beats_per_bar
    for beat in from..from + card.length {
      earlier = @written[beat] else continue
      points = music.interval(card.pitch, earlier.pitch).points * by_distance[distance]
      gains[@turn] += points
      if points < 0 and earlier.writer != @turn { gains[earlier.writer] -= points }
    }
  }

  gains
}
