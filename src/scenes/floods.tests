// Players who cause notices faster than another reads them.
import server/scenarios
import ../main { with_server }
import ./helpers {
  first_legal_move, hands_in, join, movers_in, no_game, out_of_time, pair, receive, rejoin_line,
  send, start_pair, wait_until,
}

// Sends these lines 3,000 times, which is more news than the network and an outbox can hold for
// someone who isn't reading. Returns the replies.
fn flood(connection: Str, lines: Str) -> Text {
  List.filled_by(6, _ => send(connection, lines.repeat(500))).join("")
}

test "a flood of notices between games doesn't cost a slow reader her seat or her answer"
    with scenarios {
  (flooder, lines) = each(("bob", "add\nremove bot1\n"), ("zed", "join attic zed\nleave\n"))
  with_server(() => {
    for name in pair { _ = join(name) }
    replies = flood(flooder, lines)
    expect replies.count(" joins. ") == 3000 and not replies.contains("ann leaves.")
    expect send("ann", "sheet\n").ends_with(no_game)

    _ = receive("bob")
    _ = send("bob", "start\n")
    expect hands_in(receive("ann")).size == 1
  })
}

test "a flood of notices during a game doesn't cost a slow reader her seat or a move"
    with scenarios {
  with_server(() => {
    (first, second) = start_pair()
    lines = "leave\n" + rejoin_line(second.deal)
    expect flood(second.name, lines).count("{second.name} is back.\n") == 3000
    expect movers_in(send(first.name, "{first_legal_move(first.deal)}\n")) == [first.name]
    expect movers_in(receive(second.name)) == [first.name]
  })
}

test "a slow reader who is behind on notices is still shown each move, and her turn"
    with scenarios {
  with_server("--turn-time 30", () => {
    (first, second) = start_pair()
    _ = flood(second.name, "leave\n" + rejoin_line(second.deal))
    wait_until(first.dealt_at + 31s)
    _ = send(second.name, "{first_legal_move(receive(second.name))}\n")

    screen = receive(first.name)
    expect movers_in(screen) == [first.name, second.name]
    expect screen.contains(out_of_time(first.name)) and screen.contains("Your turn")
  })
}
