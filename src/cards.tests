expect parse_card("e2") == Card { pitch: :e, length: 2 }
expect parse_card(each("", "e", "e0", "e5", "h1", "e22", "2e", "é")) is none

test "a card's label reads back as the card" (card: Card) {
  expect parse_card(card.label()) == card
}

test "a shuffle keeps every card" (seed: u32) {
  var rng = random.new(seed)
  deck = shuffled_deck(edit rng)
  expect deck != full_deck
  for pitch in Pitch.all {
    counts =
      [1, 2, 3, 4].map(length => deck.count(card => card.pitch == pitch and card.length == length))
    expect counts == [4, 4, 2, 1]
  }
}
