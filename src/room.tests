import ./fixtures { card, dealt }

// The client ids are the seats.
fn room_with(take state: Game) -> Room {
  var attic = Room("attic")
  for seat in 0..state.round.voice_count { _ = attic.join(seat, "p{seat}") }
  attic.game = state
  attic
}

fn told(messages: [Message], client: ClientId) -> Text {
  messages.filter(message => message.to == client).map(message => message.text).join("")
}

test "what a player is told doesn't depend on the cards that another holds" {
  var one = room_with(dealt(2, "C2 E2 G3 A4 A4  D2 G4 F4 F4 F4"))
  var other = room_with(dealt(2, "C2 E2 G3 A4 A4  B1 B2 D2 B3 E1"))
  steps: List<(ClientId, Action)> = [
    (0, :make(:play(card("C2")))),
    (0, :hand),
    (1, :hand),
    (1, :make(:play(card("D2")))),
    (0, :sheet),
    (0, :make(:play(card("G3")))),
  ]

  for (client, action) in steps {
    expect told(one.act(client, action), 0) == told(other.act(client, action), 0)
  }
}
