import ./fixtures { card, dealt }

// The client ids are the seats.
fn room_with(take state: Game) -> Room {
  var attic = Room("attic")
  for seat in 0..state.round.voice_count { _ = attic.join(seat, "p{seat}") }
  attic.game = state
  attic
}

fn told(messages: [Message], client: ClientId) -> Text {
  messages.filter(message => message.to == client).map(message => message.text).join("")
}

test "what a player is told doesn't depend on the cards that another holds" {
  var one = room_with(dealt(2, "C2 E2 G3 A4 A4  D2 G4 F4 F4 F4"))
  var other = room_with(dealt(2, "C2 E2 G3 A4 A4  B1 B2 D2 B3 E1"))
  steps: List<(ClientId, Action)> = [
    (0, :make(:play(card("C2")))),
    (0, :hand),
    (1, :hand),
    (1, :make(:play(card("D2")))),
    (0, :sheet),
    (0, :make(:play(card("G3")))),
  ]

  for (client, action) in steps {
    expect told(one.act(client, action), 0) == told(other.act(client, action), 0)
  }
}

test "trying a card shows its player what playing it then does, and tells nobody else" {
  var attic = room_with(dealt(2, "C4 D2 G3 A4 A4  G4 G4 F4 F4 F4"))
  _ = attic.act(0, :make(:play(card("C4"))))
  expect attic.act(0, :preview(card("D2"))) fails Refusal { reason: "It isn't your turn." }
  _ = attic.act(1, :make(:play(card("G4"))))
  expect attic.act(0, :preview(card("E1"))) fails Refusal {
    reason: "That card isn't in your hand.",
  }

  judgment = "D2 at bar 3, beat 1, for -8.\n  CLASH  with C4 at bar 1, beat 1  2 beats x2  -8\n"
  expect attic.act(0, :preview(card("D2")))
    == [Message { to: 0, text: "You would play {judgment}" }]
  expect told(attic.act(0, :make(:play(card("D2")))), 1).starts_with("\np0 plays {judgment}")
}
