// What the scenes of several subjects share.
import server/scenarios { checkpoint, close, wait, write_bytes }

pub const pair: List<Text> = ["ann", "bob"]
pub const trio: List<Text> = ["ann", "bob", "cy"]

// Refusals.
pub const no_room = "! Join a room first, as in: join attic ann\n"
pub const already_in_a_room = "! Leave your room first.\n"
pub const room_is_full = "! That room is full.\n"
pub const name_is_taken = "! Someone in that room has that name.\n"
pub const game_is_on = "! That room is in the middle of a game.\n"
pub const no_seat = "! No game there has a seat with that key.\n"
pub const missed_the_end = "! That room's game is over. Join it, and type sheet for the result.\n"
pub const no_game = "! There's no game yet. Type start to deal.\n"
pub const already_started = "! The game has already started.\n"
pub const not_your_turn = "! It isn't your turn.\n"
pub const may_not_rest = "! You may only rest when none of your cards fits.\n"
pub const no_swaps = "! You have no swaps left.\n"

// The last words on a connection that the server closes.
pub const seat_has_moved = "Your seat has moved to another connection.\n"
pub const silent_too_long = "You've been silent for too long. Goodbye.\n"
pub const line_too_long = "That line is too long. Goodbye.\n"

// Sending and receiving

// Sends text on the named connection, which stays open, and returns what arrives within a second.
pub fn send(connection: Str, text: Str) -> Text {
  write_bytes(connection, text, 1s).bytes().utf8_lossy()
}

pub fn receive(connection: Str) -> Text { send(connection, "") }

// Sends any text, expects the server to close the connection, and returns what it said first.
pub fn last_words(connection: Str, text: Str = "") -> Text {
  reply = write_bytes(connection, text, 1s)
  expect reply.is_closed()
  reply.bytes().utf8_lossy()
}

// Has one player send a line, and returns what each player is told.
pub fn say(names: [Text], speaker: Int, line: Str) -> List<Text> {
  reply = send(names[speaker], "{line}\n")
  List.filled_by(names.size, seat => if seat == speaker {
    copy reply
  } else {
    receive(names[seat])
  })
}

// Reading a screen, which is the text that one player was sent

pub fn whose_turn(screens: [Text]) -> Int? {
  screens.find_where(screen => screen.contains("Your turn"))
}

// The hands that a player has been shown.
pub fn hands_in(screen: Str) -> List<Str> {
  screen.lines().filter_map(line => line.strip_prefix("Your hand: "))
}

pub fn first_legal_move(screen: Str) -> Text {
  card =
    hands_in(screen)[0].words().first_where(word => not word.starts_with("(")) else return "rest"
  "play {card}"
}

// The name of the player who made each move.
pub fn movers_in(screen: Str) -> List<Str> {
  screen.lines()
    .filter(line => line.words().get(1) is some("plays" | "rests"))
    .map(line => line.cut(' ').0)
}

pub fn moves_in(screen: Str) -> Int { movers_in(screen).size }

// The command that a player was given for coming back.
pub fn rejoin_line(screen: Str) -> Text {
  line = screen.lines().filter_map(line => line.cut_text("come back with: ").1)[0]
  "{line}\n"
}

pub fn without_key(reply: Str, room: Str) -> Text {
  if reply.starts_with("!") { return reply }
  (before, rest) = reply.cut_text("If you're cut off, come back with: rejoin {room} ")
  (key, after) = (rest else panic("there's no key")).cut('\n')
  expect key.size == 32 and after is not none
  before + (after else "")
}

// Joining, and coming back

// Connects a player to the attic, on a connection that has their name.
pub fn join_for_key(name: Str) -> Text {
  _ = receive(name)
  send(name, "join attic {name}\n")
}

// The same, but leaves out the line that has their key.
pub fn join(name: Str) -> Text { without_key(join_for_key(name), "attic") }

// `deal` is all that the player was told at the deal.
pub data Player { name: Text, deal: Text, dealt_at: Duration }

// Drops a player's connection, and lets a second pass.
pub fn cut_off(player: Player) {
  close(player.name)
  wait(1s)
}

// Sends a player's key on a new connection, which has their name.
pub fn rejoin(player: Player) -> Text {
  _ = receive(player.name)
  send(player.name, rejoin_line(player.deal))
}

// Playing

// Starts a game, and returns what each player is told.
pub fn start_game(names: [Text]) -> List<Text> {
  for name in names { _ = join(name) }
  for name in names { _ = receive(name) }
  say(names, 0, "start")
}

// Starts a game for ann and bob, and returns the one who opens and then the other.
pub fn start_pair() -> (Player, Player) {
  for name in pair { _ = join(name) }
  _ = receive("ann")
  dealt_at = elapsed()
  screens = say(pair, 0, "start")
  seat = whose_turn(screens) else panic("nobody has the turn")
  (
    Player { name: pair[seat], deal: screens[seat], dealt_at },
    Player { name: pair[1 - seat], deal: screens[1 - seat], dealt_at },
  )
}

// The seat that made a move, and what each player was then told.
pub data Turn { mover: Int, screens: List<Text> }

// Has whoever is prompted make their first legal move, and expects that to finish the game.
// `before_move` is given the mover's seat, and has to update the screens if it changes their hand.
pub fn play_to_end(
  names: [Text],
  take screens: List<Text>,
  before_move: fn(Int, edit List<Text>) = do_nothing,
) -> List<Turn> {
  var turns = List<Turn>()
  while whose_turn(screens) is some(mover) {
    before_move(mover, edit screens)
    screens = say(names, mover, first_legal_move(screens[mover]))
    turns.push(Turn { mover, screens })
  }

  expect screens.all(screen => screen.contains("The round is complete."))
  turns
}

pub fn do_nothing(_mover: Int, edit _screens: List<Text>) {}

// The same, for the only person who's connected. Returns the reply to each of their moves.
pub fn play_alone_to_end(name: Str, screen: Str) -> List<Text> {
  play_to_end([name], [screen]).map(turn => turn.screens[0])
}

// Time

// The time since the scene began.
pub fn elapsed() -> Duration { Duration.from_ms(checkpoint().since) }

pub fn wait_until(time: Duration) { wait(time - elapsed()) }

pub fn out_of_time(name: Str) -> Text { "{name} is out of time, and the server plays for them.\n" }

// A scene's read looks for text about this often, so that's as closely as it can time a message.
const read_interval = 55ms

// Expects silence until `deadline`, and then a notice within a second. Returns the earliest time
// that the notice can have been sent.
pub fn expect_time_out(connection: Str, name: Str, deadline: Duration) -> Duration {
  wait_until(deadline - read_interval)
  expect write_bytes(connection, "", 1ms).bytes() == ""
  expect receive(connection).starts_with("{out_of_time(name)}\n{name} ")
  expect elapsed() < deadline + 1s

  // A read goes on for 100 ms after the last text that it sees.
  elapsed() - 100ms - read_interval
}
