// The note cards.
import ./music { Pitch }
import ./tune { Length }

pub data Card { pitch: Pitch, length: Length }

// A card is written as in ABC notation, so E2 is an E that lasts for two beats.
pub fn Card.label(self) -> Text { "{@pitch.letter}{@length}" }

pub fn parse_card(word: Str) -> Card? {
  [letter, digit] = word.bytes else return none
  Card {
    pitch: try Pitch.all.first_where(pitch => pitch.letter.equals_no_case_ascii([letter])),
    length: try Length.of(try digit.to_digit(10)),
  }
}

// Each pitch has a card for each of these lengths.
const lengths: List<Length> = [1, 1, 1, 1, 2, 2, 2, 2, 3, 3, 4]

const full_deck: List<Card> =
  Pitch.all.flat_map(pitch => lengths.map(length => Card { pitch, length }))

pub type Deck = List<Card> where it.size == 77

// A Fisher-Yates shuffle. `below(n)` draws a number from 0 to n - 1.
fn shuffle(edit pile: [Card], below: fn(Int) -> Int) {
  claim is_permutation(pile, old pile)

  for last in reverse 1..pile.size { pile.swap(last, below(last + 1)) }
}

pub fn shuffled_deck(below: fn(Int) -> Int) -> Deck {
  var deck = copy full_deck
  shuffle(edit deck, below)
  deck
}

// The cards that aren't in a hand or the tune. The deck's top card is its last. `aside` is shuffled
// whenever it grows, so that it's ready to be the next deck, and drawing needs no luck.
pub type Stock { pub readonly deck: List<Card>, pub readonly aside: List<Card> = [] }

pub fn Stock.new(take deck: List<Card>) -> Stock { Stock { deck } }

pub fn Stock.size(self) -> Int { @deck.size + @aside.size }

// Every card, with the next to be drawn last.
pub spec fn Stock.in_order(self) -> [Card] { @aside + @deck }

// The cards that lie aside become a new deck just when the old one can't give all that are asked.
pub fn Stock.draw(edit self, count: Size) -> List<Card> {
  proved require count <= @size()
  claim result.size == count and (old self).in_order() == @in_order() + result
  claim @aside == if count <= old @deck.size { old @aside } else { [] }

  if @deck.size < count { @deck = replace(edit @aside, []) + @deck }
  @deck.split_off(@deck.size - count)
}

pub fn Stock.put_aside(edit self, hand: [Card], below: fn(Int) -> Int) {
  claim @deck == old @deck and is_permutation(@aside, old @aside + hand)

  @aside.extend(hand)
  shuffle(edit @aside, below)
}

// The deck's cards, less one copy for each of these.
pub fn all_but(seen: [Card]) -> List<Card> {
  var left = copy full_deck
  for card in seen {
    if left.find(card) is some(at) { _ = left.swap_remove(at) }
  }

  left
}
