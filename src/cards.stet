// The note cards.
import ./music { Pitch }
import ./tune { Length }

pub data Card { pitch: Pitch, length: Length }

// A card is written as in ABC notation, so E2 is an E that lasts for two beats.
pub fn Card.label(self) -> Text { "{@pitch.letter}{@length}" }

pub fn parse_card(word: Str) -> Card? {
  [letter, digit] = word.bytes else return none
  Card {
    pitch: try Pitch.all.first_where(pitch => pitch.letter.equals_no_case_ascii([letter])),
    length: try Length.of(try digit.to_digit(10)),
  }
}

// Each pitch has a card for each of these lengths.
const lengths: List<Length> = [1, 1, 1, 1, 2, 2, 2, 2, 3, 3, 4]

const full_deck: List<Card> =
  Pitch.all.flat_map(pitch => lengths.map(length => Card { pitch, length }))

pub type Deck = List<Card> where it.size == 77

// A Fisher-Yates shuffle. `below(n)` draws a number from 0 to n - 1.
pub fn shuffled_deck(below: fn(Int) -> Int) -> Deck {
  var deck = copy full_deck
  for last in reverse 1..deck.size { deck.swap(last, below(last + 1)) }
  deck
}

// The deck's cards, less one copy for each of these.
pub fn all_but(seen: [Card]) -> List<Card> {
  var left = copy full_deck
  for card in seen {
    if left.find(card) is some(at) { _ = left.swap_remove(at) }
  }

  left
}
