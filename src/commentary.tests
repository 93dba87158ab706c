import ./fixtures { card, dealt, play }

const pair: List<Text> = ["ann", "bob"]

test "a report lists each chord and clash, and who is paid for a trap" {
  var state = dealt(2, "C2 G4 A4 A4 A4  D2 E3 F4 F4 F4")
  expect report(state.make(0, :play(card("C2"))), pair)
    == "\nann plays C2 at bar 1, beat 1, against no note yet.\n"
  play(edit state, "D2 G4")

  expect report(state.preview(1, :play(card("F4"))), pair) == """

    bob plays F4 at bar 3, beat 1, for +12.
      fifth  with C2 at bar 1, beat 1  2 beats x2  +4
      third  with D2 at bar 1, beat 3  2 beats x2  +8

    """
  play(edit state, "E3")
  expect report(state.make(0, :rest), pair) == "\nann rests at bar 3, beat 4.\n"
  expect report(state.make(1, :play(card("F4"))), pair) == """

    bob plays F4 at bar 4, beat 1, for -16.
      CLASH  with G4 at bar 2, beat 1  4 beats x2  -16  paid to ann's trap

    """
  expect scores(state, pair) == "Scores: ann 16, bob -12.\n"
}

test "a player's view has their own hand, and marks the cards that don't fit" {
  var state = dealt(2, "C2 G4 A4 A4 A4  F4 E3 D2 D1 B1")
  play(edit state, "C2")
  expect view(state, pair, 0) == "Your hand: C4 G4 A4 A4 A4\nIt's bob's turn.\n"
  expect view(state, pair, 1).ends_with("Your hand: D1 D2 (E3) (F4) B1\nPlay a card.\n")
  play(edit state, "D1")
  expect view(state, pair, 0).ends_with("(A4)\nNothing fits, so type rest.\n")
}

test "a tie is shared" {
  var state = dealt(2, "")
  play(edit state, "C4 ".repeat(12))
  expect finale(state, pair).ends_with("""
    Your tune:
    C4 | C4 | C4 | C4 |
    C4 | C4 | C4 | C4 |
    C4 | C4 | C4 | C4 |

    Scores: ann 0, bob 0.
    ann and bob share the win! Type start to play again.

    """)
}
