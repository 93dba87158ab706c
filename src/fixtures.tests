// Games with known cards, and other helpers for the tests of several modules.
import random
import ./cards { Card, Deck, parse_card, shuffled_deck }
import ./game { Game }
import ./room { TimeLimits }
import ./round { VoiceCount }

pub const limits = TimeLimits { turn: 120s, keep: 600s }

// The time, for a test in which none passes.
pub const noon = MonotonicTime.distant_past() + 12h

pub fn card(label: Str) -> Card { parse_card(label) else panic("not a card") }

pub fn seeded_deck(edit rng: random.Rng) -> Deck { shuffled_deck(n => rng.below(n)) }

// Deals the given cards, five to each player in turn. The deck's top cards are `next`, in the order
// that they're drawn, and the rest are all `others`.
pub fn dealt(voice_count: VoiceCount, labels: Str, others: Str = "C4", next: Str = "") -> Game {
  var deck = labels.words().map(label => card(label))
  top = next.words().map(label => card(label)).reversed()
  deck.grow_to(77 - top.size, card(others))
  Game(voice_count, deck + top, 0)
}

// Plays cards and rests, each for the player whose turn it is.
pub fn play(edit state: Game, moves: Str) {
  for word in moves.words() {
    _ = state.make(state.turn, if word == "rest" { :rest } else { :play(card(word)) })
  }
}

// What the sheet should say when voices sing these letters. It uses none of music.stet.
pub fn chord_name(singing: [Str]) -> Text {
  if singing.size < 2 { return "" }
  clashes = ["C-D", "C-B", "D-E", "E-F", "F-G", "F-B", "G-A", "A-B"].filter(
    pair => singing.has(pair[..1]) and singing.has(pair[2..])
  )
  if not clashes.is_empty() { return "CLASH {clashes.join(" ")}" }

  letters = ["C", "D", "E", "F", "G", "A", "B"].filter(letter => singing.has(letter)).join("-")
  match letters {
    "C" | "D" | "E" | "F" | "G" | "A" | "B" => "unison {letters}"
    "C-E" | "D-F" | "E-G" | "F-A" | "G-B" | "C-A" | "D-B" => "third {letters}"
    "C-G" | "D-A" | "E-B" | "C-F" | "D-G" | "E-A" => "fifth {letters}"
    "C-E-G" => "C major"
    "D-F-A" => "D minor"
    "E-G-B" => "E minor"
    "C-F-A" => "F major"
    "D-G-B" => "G major"
    "C-E-A" => "A minor"
    else => panic("{letters} has no name")
  }
}
