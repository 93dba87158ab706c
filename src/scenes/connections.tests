// What a connection is told outside a game, and when it's closed.
import server/scenarios { wait, write_bytes }
import ../main { with_server }
import ./helpers {
  already_in_a_room, join, join_for_key, last_words, line_too_long, name_is_taken, no_room, receive,
  rejoin_line, send, silent_too_long, without_key,
}

test "the greeting, help and rules tell of computers, swaps, keys and the last result"
    with scenarios {
  with_server(() => {
    expect receive("ann").ends_with(" or help.\nTo play the computer, join a room and type add.\n")

    help = send("ann", "help\n")
    expect help.contains("\n  add LEVEL ") and help.contains("\n  remove NAME ")
    expect help.contains("\n  swap ")
    expect help.contains("the key that you were given on joining")
    expect help.contains("last result")

    rules = send("ann", "rules\n")
    expect rules.contains("a hard one thinks ahead")
    expect rules.contains("Twice in a game, you may type swap before you move.")
    expect rules.contains("You're given a key when you join.")
    expect rules.contains("Until the next deal, sheet shows the result")
  })
}

test "the rules give this server's time limits" with scenarios {
  with_server("--turn-time 600 --keep-time 3600", () => {
    rules = send("ann", "rules\n")
    expect rules.contains("Each turn has 600 seconds.")
    expect rules.contains("the game is kept as it stands for 3,600 seconds")
  })
}

test "a refused line is explained, and the connection stays open" with scenarios {
  with_server(() => {
    _ = join("ann")
    expect join("ANN") == name_is_taken
    expect send("ANN", "leave\n") == no_room
    expect send("ann", "join cellar ann\n") == already_in_a_room
    expect send("ann", "\nsing\n") == "! That isn't a command. Type help for a list.\n"
    expect send("ann", "rules\n").starts_with("Together you write one tune")
    expect send("ann", "help\n").starts_with("Commands:\n")
    expect last_words("ann", "quit\nhelp\n") == "Goodbye.\n"
  })
}

test "a browser's request and an overlong line are hung up on" with scenarios {
  with_server(() => {
    _ = join("ann")
    _ = receive("browser")
    expect write_bytes("browser", "POST / HTTP/1.1\r\n\r\njoin attic eve\n", 1s).is_closed()
    expect receive("ann") == ""
    expect last_words("ann", "x".repeat(300)) == line_too_long
  })
}

test "the lines that arrive with a leave are answered in order, up to a quit" with scenarios {
  with_server(() => {
    key = rejoin_line(join_for_key("ann"))
    _ = join("bob")
    _ = receive("ann")

    reply = send("ann", "leave\nhand\njoin attic ann\n")
    expect without_key(reply, "attic")
      == "You leave attic.\n{no_room}ann joins. In attic: bob, ann.\n"
    expect reply.ends_with(rejoin_line(reply)) and rejoin_line(reply) != key
    expect receive("bob") == "ann leaves. In attic: bob.\nann joins. In attic: bob, ann.\n"
    expect last_words("ann", "leave\nquit\nhelp\n") == "You leave attic.\nGoodbye.\n"
  })
}

test "the line after a leave may have 256 bytes, like any other" with scenarios {
  size = each(255, 256, 257)
  lines = "leave\n{"hand".pad_end(size)}\n"
  with_server(() => {
    _ = join("ann")
    if size <= 256 {
      expect send("ann", lines) == "You leave attic.\n{no_room}"
    } else {
      expect last_words("ann", lines) == "You leave attic.\n{line_too_long}"
    }
  })
}

test "a player may sit silent for an hour" with scenarios {
  with_server(() => {
    _ = join("ann")
    wait(59m)
    expect receive("ann") == ""
    wait(2m)
    expect receive("ann") == silent_too_long
  })
}
