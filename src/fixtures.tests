// Games with known cards, for the tests of several modules.
import ./cards { Card, parse_card }
import ./game { Game }
import ./round { VoiceCount }

pub fn card(label: Str) -> Card { parse_card(label) else panic("not a card") }

// Deals the given cards, five to each player in turn. Every other card is a C4.
pub fn dealt(voice_count: VoiceCount, labels: Str) -> Game {
  var deck = labels.words().map(label => card(label))
  deck.grow_to(77, card("C4"))
  Game(voice_count, deck, 0)
}

// Plays cards and rests, each for the player whose turn it is.
pub fn play(edit state: Game, moves: Str) {
  for word in moves.words() {
    _ = state.make(state.turn, if word == "rest" { :rest } else { :play(card(word)) })
  }
}
