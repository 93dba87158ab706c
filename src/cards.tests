import random
import ./fixtures { seeded_deck }

expect parse_card("e2") == Card { pitch: :e, length: 2 }
expect parse_card(each("", "e", "e0", "e5", "h1", "e22", "2e", "é")) is none

test "a card's label reads back as the card" (card: Card) {
  expect parse_card(card.label()) == card
}

test "a shuffle is as likely to put the four-beat C in any place" {
  var rng = random.new(1), counts = [0; 77]
  for _ in 0..7700 {
    counts[seeded_deck(edit rng).find(Card { pitch: :c, length: 4 }) else panic("it's lost")] += 1
  }

  expect counts.all(count => 50 <= count <= 150)
}

test "a shuffle keeps every card" (seed: u32) {
  var rng = random.new(seed)
  deck = seeded_deck(edit rng)
  expect deck != full_deck
  for pitch in Pitch.all {
    counts =
      [1, 2, 3, 4].map(length => deck.count(card => card.pitch == pitch and card.length == length))
    expect counts == [4, 4, 2, 1]
  }
}

test "cards that are put aside are as likely to come back in any order" {
  var rng = random.new(1), counts = [0; 10]
  for _ in 0..1000 {
    var stock = Stock([])
    for hand in full_deck[1..11].chunks(5) { stock.put_aside(hand, n => rng.below(n)) }
    counts[stock.draw(10).find(Card { pitch: :c, length: 4 }) else panic("it's lost")] += 1
  }

  expect counts.all(count => 50 <= count <= 150)
}
