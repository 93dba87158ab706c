// These tests run the real main on a simulated network and clock.
import tasks
import server/scenarios { checkpoint, close, send_sigterm, wait, write_bytes }

fn with_server(scenario: fn()) {
  scenarios.run(main, settings: ["--listen", "127.0.0.1:8090"], scenario)
}

// Sends text on the named connection, which stays open, and returns what arrives within a second.
fn send(connection: Str, text: Str) -> Text {
  write_bytes(connection, text, 1s).bytes().utf8_lossy()
}

fn receive(connection: Str) -> Text { send(connection, "") }

// Connects a player to the attic, on a connection that has their name.
fn join(name: Str) -> Text {
  _ = receive(name)
  send(name, "join attic {name}\n")
}

test "players in a room hear who comes and goes, and those in another don't" with scenarios {
  with_server(() => {
    expect receive("cy").starts_with("A ROUND AGAINST ITSELF\n")
    expect send("cy", "join cellar cy\r\n") == "cy joins. In cellar: cy.\n"
    expect join("ann") == "ann joins. In attic: ann.\n"
    expect join("bob") == "bob joins. In attic: ann, bob.\n"
    expect receive("ann") == "bob joins. In attic: ann, bob.\n"

    expect send("ann", "leave\n") == "You leave attic.\n"
    expect receive("bob") == "ann leaves. In attic: bob.\n"
    expect join("ann") == "ann joins. In attic: bob, ann.\n"
    close("bob")
    expect receive("ann") == "bob leaves. In attic: ann.\n"
    expect receive("cy") == ""
  })
}

test "a refused line is explained, and the connection stays open" with scenarios {
  with_server(() => {
    _ = join("ann")
    expect join("ANN") == "! Someone in that room has that name.\n"
    expect send("ANN", "leave\n") == "! Join a room first, as in: join attic ann\n"
    expect send("ann", "join cellar ann\n") == "! Leave your room first.\n"
    expect send("ann", "\nsing\n") == "! That isn't a command. Type help for a list.\n"
    expect send("ann", "help\n").starts_with("Commands:\n")

    reply = write_bytes("ann", "quit\nhelp\n", 1s)
    expect reply.bytes() == "Goodbye.\n"
    expect reply.is_closed()
  })
}

test "of six players who join at once, five get a seat" with scenarios {
  with_server(() => {
    replies = simulate(only: [], () => tasks.map_index(6, i => join("p{i}")))
    expect replies.count(reply => reply == "! That room is full.\n") == 1
    expect replies.count(reply => reply.contains(" joins.")) == 5
  })
}

test "a browser's request and an overlong line are hung up on" with scenarios {
  with_server(() => {
    _ = join("ann")
    _ = receive("browser")
    expect write_bytes("browser", "POST / HTTP/1.1\r\n\r\njoin attic eve\n", 1s).is_closed()
    expect receive("ann") == ""

    reply = write_bytes("ann", "x".repeat(300), 1s)
    expect reply.bytes() == "That line is too long. Goodbye.\n"
    expect reply.is_closed()
  })
}

test "a player may sit silent for an hour" with scenarios {
  with_server(() => {
    _ = join("ann")
    wait(59m)
    expect receive("ann") == ""
    wait(2m)
    expect receive("ann") == "You've been silent for too long. Goodbye.\n"
  })
}

test "a shutdown tells the players, and doesn't wait for them" with scenarios {
  with_server(() => {
    _ = join("ann")
    since = checkpoint()
    send_sigterm()
    expect since.exit_codes() == [0]
    expect checkpoint().at - since.at < 1000
    expect receive("ann") == "The server is shutting down.\n"
  })
}
