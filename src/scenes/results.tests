// Seeing how the last game ended.
import server/scenarios { close }
import ../main { with_server }
import ./helpers {
  join, join_for_key, missed_the_end, no_game, no_seat, pair, play_alone_to_end, play_to_end,
  receive, rejoin_line, say, send, start_game,
}

fn ending_in(screen: Str) -> Text {
  screen[screen.find_bytes("The round is complete.") else panic("it isn't over")..]
}

// Has bob finish a game after ann is cut off. Returns her key, and the end as he was shown it.
fn finish_without_ann() -> (Text, Text) {
  key = rejoin_line(start_game(pair)[0])
  close("ann")
  _ = receive("bob")
  (key, ending_in(play_alone_to_end("bob", send("bob", "hand\n")).join("")))
}

test "a player who missed the end of a game is told so, and can see the result" with scenarios {
  with_server(() => {
    (key, ending) = finish_without_ann()
    expect ending.ends_with("Type start to play again.\n")
    _ = receive("ann")
    expect send("ann", key) == missed_the_end
    expect send("ann", key.replace("attic", "cellar")) == no_seat
    expect rejoin_line(join_for_key("ann")) != key
    expect receive("bob") == "ann joins. In attic: bob, ann.\n"

    expect say(pair, 0, "sheet") == [ending, ""]
    expect send("bob", "sheet\n") == ending
    _ = send("bob", "add\n")
    expect send("bob", "sheet\n") == ending
    expect send("bob", "hand\ntry e2\n") == no_game.repeat(2)
  })
}

test "the result is that of the latest game, and outlasts a player who leaves" with scenarios {
  with_server(() => {
    screens = start_game(pair)
    _ = play_to_end(pair, screens)
    turns = play_to_end(pair, say(pair, 0, "start"))
    ending = ending_in(turns[turns.size - 1].screens[0])
    expect send("ann", "sheet\n") == ending

    _ = send("ann", "leave\n")
    expect send("ann", rejoin_line(screens[0])) == missed_the_end
    expect receive("bob") == "ann leaves. In attic: bob.\n"
    expect send("bob", "sheet\n") == ending
  })
}

test "the result goes at the next deal, but not at a refused one" with scenarios {
  with_server(() => {
    (key, ending) = finish_without_ann()
    expect send("bob", "start\n").starts_with("! A round needs at least two players.")
    expect send("bob", "sheet\n") == ending

    _ = join("ann")
    _ = send("bob", "start\n")
    expect send("bob", "sheet\n").ends_with("Scores: bob 0, ann 0.\n")
    _ = receive("new")
    expect send("new", key) == no_seat
  })
}

test "the result goes when its room closes" with scenarios {
  with_server(() => {
    (key, _) = finish_without_ann()
    _ = join("ann")
    for name in pair { _ = send(name, "leave\n") }
    _ = receive("new")
    expect send("new", key) == no_seat
    _ = join("cy")
    expect send("cy", "sheet\n") == no_game and send("new", key) == no_seat
  })
}
