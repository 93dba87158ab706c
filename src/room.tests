import clock { FakeRandom }
import random
import ./cards { Card }
import ./game
import ./fixtures { card, dealt, limits, noon, play, seeded_deck }

// Helpers that lobby.tests shares. They're here because a room's fields are private.

pub fn game_in(attic: Room) -> Game? { attic.game() }

pub fn keys_in(attic: Room) -> List<Text> { attic.members.filter_map(member => member.key()) }

pub fn clients_in(attic: Room) -> List<ClientId> {
  attic.members.filter_map(member => member.client())
}

pub fn computers_in(attic: Room) -> List<(Name, Level)> {
  attic.members.filter_map(member => (member.name, try member.level()))
}

pub fn key_of(attic: Room, client: ClientId) -> Text? {
  attic.members.first_where(member => member.client() == client)?.key()
}

// The client whose turn it is. A game mustn't be left waiting for a seat that has none.
pub fn next_mover(attic: Room) -> ClientId? {
  if attic.is_deserted() { return none }
  state = try attic.game()
  attic.members[state.turn].client() else panic("the room is waiting for someone who has left")
}

// That client, and a move that they may make.
pub fn next_move(attic: Room, edit rng: random.Rng) -> (ClientId, Move)? {
  state = try attic.game()
  (try next_mover(attic), try rng.choice(state.legal_moves()))
}

// Changes every key but `own_key`, and every card but those that its seat holds or `draws`. Other
// players are given cards that lead to the moves that `heard` reports.
pub fn disguise(edit attic: Room, own_key: Text?, draws: Size, heard: Str, edit rng: random.Rng) {
  shown = attic.members
    .find_where(member => own_key is not none and member.key() == own_key)
    .map(seat => Voice(seat))
  for edit member in attic.members {
    if edit member.player is :person(key, _) { key = disguised_key(key, own_key) }
  }

  spare = seeded_deck(edit rng)
  hands = List.filled_by(attic.members.size, seat => {
    name = attic.members[seat].name
    if heard.cut_text("\n{name} plays ").1 is some(rest) { return List.filled(5, card(rest[..2])) }
    others = copy spare[5 * seat..5 * seat + 5]
    if heard.contains("\n{name} rests ") {
      others.map(held => Card { ..held, length: 4 })
    } else {
      others
    }
  })

  if edit attic.game() is some(state) {
    game.change_hidden_cards(edit state, shown, seat => hands[seat], draws, edit rng)
  }
}

pub fn disguised_key(key: Str, own_key: Text?) -> Text {
  if key == own_key { key } else { codec.hex(sha256.sha256(key)[..16]) }
}

// Helpers for this file

// The client ids are the seats.
fn room_with(take state: Game) -> Room {
  var attic = Room("attic", limits)
  for seat in 0..state.round.voice_count { _ = attic.join(seat, "p{seat}") }
  attic.phase = :playing(state, noon)
  attic
}

fn started(voice_count: VoiceCount) -> Room {
  var attic = Room("attic", limits)
  for seat in 0..voice_count { _ = attic.join(seat, "p{seat}") }
  _ = attic.act(0, :start, noon)
  attic
}

// Takes a room's game away, so that it can be dealt again.
fn Room.undeal(edit self) -> Game {
  :playing(state, _) = replace(edit @phase, :gathering) else panic("there's a game")
  state
}

fn told(messages: [Message], client: ClientId) -> Text {
  messages.filter(message => message.to == client).map(message => message.text).join("")
}

fn Game.score_after(self, move: Move) -> Int {
  var trial = copy self
  _ = trial.make(@turn, move)
  trial.scores[@turn]
}

fn random_bits_drawn() -> F64 {
  Random.below.calls.sum(call => F64(call.args.n).log2())
    + Random.bytes.calls.sum(call => F64(8 * call.args.n))
}

// Tests

test "what a player is told doesn't depend on the cards that another holds" {
  var one = room_with(dealt(2, "C2 E2 G3 A4 A4  D2 G4 F4 F4 F4"))
  var other = room_with(dealt(2, "C2 E2 G3 A4 A4  B1 B2 D2 B3 E1"))
  steps: List<(ClientId, Action)> = [
    (0, :make(:play(card("C2")))),
    (0, :hand),
    (1, :hand),
    (1, :make(:play(card("D2")))),
    (0, :sheet),
    (0, :make(:play(card("G3")))),
  ]

  for (client, action) in steps {
    expect told(one.act(client, action, noon), 0) == told(other.act(client, action, noon), 0)
  }
}

test "a computer that opens does so after the keys, and shows only the card that it plays" (
  level: Level,
  seed: u32,
) {
  var one = Room("attic", limits), rng = random.new(seed)
  _ = one.add_computer(level)
  _ = one.join(0, "ann")
  var other = copy one
  deal = Game(2, seeded_deck(edit rng), 0)
  heard = told(one.begin(deal, noon), 0)
  expect heard.cut_text("\nbot1 plays ").0.ends_with("rejoin attic {keys_in(one)[0]}\n")

  other.phase = :playing(deal, noon)
  disguise(edit other, key_of(one, 0), 0, heard, edit rng)
  other_deal = other.undeal()
  expect told(other.begin(other_deal, noon), 0) == heard
}

test "what a player is told at the deal doesn't depend on another's cards or key" (
  voice_count: VoiceCount,
  seed: u32,
) {
  var rng = random.new(seed), one = Room("attic", limits)
  for seat in 0..voice_count { _ = one.join(seat, "p{seat}") }
  messages = with Random = FakeRandom { seed } { one.act(0, :start, noon) }
  viewer = rng.below(voice_count)

  var other = copy one
  disguise(edit other, key_of(one, viewer), 0, "", edit rng)
  other_state = other.undeal()
  expect told(messages, viewer) == told(other.begin(other_state, noon), viewer)
}

test "trying a card shows its player what playing it then does, and tells nobody else" {
  var attic = room_with(dealt(2, "C4 D2 G3 A4 A4  G4 G4 F4 F4 F4"))
  _ = attic.act(0, :make(:play(card("C4"))), noon)
  expect attic.act(0, :preview(card("D2")), noon) fails Refusal { reason: "It isn't your turn." }
  _ = attic.act(1, :make(:play(card("G4"))), noon)
  expect attic.act(0, :preview(card("E1")), noon) fails Refusal {
    reason: "That card isn't in your hand.",
  }

  judgment = "D2 at bar 3, beat 1, for -8.\n  CLASH  with C4 at bar 1, beat 1  2 beats x2  -8\n"
  expect attic.act(0, :preview(card("D2")), noon)
    == [Message { to: 0, text: "You would play {judgment}" }]
  expect told(attic.act(0, :make(:play(card("D2"))), noon), 1).starts_with("\np0 plays {judgment}")
}

test "a note that's too long for the bar is refused, and the sheet is that of the game" {
  var attic = room_with(dealt(2, "C3 D2 G3 A4 A4  G2 G1 F4 F4 F4"))
  _ = attic.act(0, :make(:play(card("C3"))), noon)
  expect attic.act(1, :make(:play(card("G2"))), noon) fails Refusal {
    reason: "That note would cross the bar line.",
  }

  state = attic.game() else panic("there's a game")
  expect told(attic.act(1, :sheet, noon), 1)
    == sheet.voices(state.round, ["p0", "p1"]) + "Scores: p0 0, p1 0.\n"
}

test "the server plays an absent player's best card, whether they go on their turn or before it" {
  // Against the C in bar 1, the E scores most. It's neither the first card, the last nor the
  // longest.
  var attic = room_with(dealt(2, "C4 D4 G4 E3 B4  F4 G4 B4 D4 F4"))
  goes_on_own_turn = each(true, false)
  _ = attic.act(0, :make(:play(card("C4"))), noon)
  var messages = List<Message>()
  if not goes_on_own_turn { messages += attic.leave(0, :cut_off, noon) }
  messages += attic.act(1, :make(:play(card("F4"))), noon)
  if goes_on_own_turn { messages += attic.leave(0, :cut_off, noon) }

  expect told(messages, 1).contains("\np0 plays E3 at bar 3, beat 1, for +12.\n")
  expect attic.game()?.scores == [12, 0]
}

test "no card in an absent player's hand would have scored more than the one that's played" (
  voice_count: VoiceCount,
  seed: u32,
) {
  var rng = random.new(seed)
  var expected = Game(voice_count, seeded_deck(edit rng), 0)
  var attic = room_with(expected)
  for seat in 1..voice_count { _ = attic.leave(seat, :cut_off, noon) }

  // Each time that the one player who's left moves, replay the server's moves on another copy.
  loop {
    move = rng.choice(expected.legal_moves()) else panic("the game is over")
    _ = attic.act(0, :make(move), noon)
    _ = expected.make(0, move)
    state = attic.game() else return
    for note in state.round.tune.notes[expected.round.tune.notes.size..] {
      best = expected.legal_moves().map(legal => expected.score_after(legal)).max()
      played: Move = if note.pitch is some(pitch) {
        :play(Card { pitch, length: note.length })
      } else {
        :rest
      }

      expect expected.score_after(played) == best
      _ = expected.make(note.writer, played)
    }

    expect state.turn == 0 and state.scores == expected.scores
  }
}

test "the server's moves may finish a game that resumes, which frees the empty seats" {
  var state = dealt(2, "")
  play(edit state, "C4 ".repeat(11))
  var attic = room_with(state)
  _ = attic.leave(0, :cut_off, noon)
  _ = attic.leave(1, :cut_off, noon)
  expect attic.game() == state

  (messages, _) = attic.rejoin(7, keys_in(attic)[0], noon)
  expect told(messages, 7).contains("\n\nThe round is complete.")
  expect attic.game() is none and attic.names() == ["p0"] and clients_in(attic) == [7]
}

test "each game has its own deal and keys, and any seat is as likely to open" {
  voice_count: VoiceCount = each(2..=5)
  rooms = List.filled_by(200 * voice_count, _ => started(voice_count))
  games = rooms.filter_map(attic => attic.game())

  deals = games.map(state => (state.hand(0) + state.hand(1)).map(held => held.label()).join(" "))
  expect Set.of(deals).size == rooms.size
  keys = rooms.flat_map(attic => keys_in(attic))
  expect Set.of(keys).size == rooms.size * voice_count

  // Each count is 200 on average, and these bounds are over five standard deviations from that.
  for seat in 0..voice_count {
    expect 130 <= games.count(state => state.turn == seat) <= 270
  }
}

test "a room's next game has a new deal and a new draw for who opens" {
  var attic = started(2), hands = Set<Text>(), openers = Set<Voice>()
  for _ in 0..30 {
    state = attic.game() else panic("the game didn't start")
    hands.add((state.hand(0) + state.hand(1)).map(held => held.label()).join(" "))
    openers.add(state.turn)
    while attic.game() is some(now) { _ = attic.act(now.turn, :make(now.legal_moves()[0]), noon) }
    _ = attic.act(0, :start, noon)
  }

  expect hands.size == 30 and openers.size == 2
}

// The cards can be ordered in nearly 2^305 ways that a player could tell apart. A deal that's made
// from fewer random bits could be worked out from the cards that have been seen.
test "a deal draws enough unpredictable bits for any order of the deck" {
  var attic = Room("attic", limits)
  for seat in 0..2 { _ = attic.join(seat, "p{seat}") }
  before = random_bits_drawn()
  _ = attic.act(0, :start, noon)
  expect random_bits_drawn() - before >= 305.0
}

test "a key is sixteen unpredictable bytes" {
  var attic = Room("attic", limits)
  Random.bytes.answer_next(List.filled_by(16, at => u8(17 * at)))
  _ = attic.join(0, "ann")
  expect Random.bytes.calls[0].args.n == 16
  expect attic.members[0].key() == "00112233445566778899aabbccddeeff"
}

test "each computer plays at its own level, with new luck for each move" {
  level = each(Level.all)
  var chosen = Set<Text>()
  for _ in 0..30 {
    var attic = Room("attic", limits), state = dealt(2, "C4 C4 C4 C4 C4  C4 A2 G4 C4 C4")
    _ = attic.join(0, "ann")
    _ = attic.add_computer(level)
    play(edit state, "C4 ".repeat(10))
    attic.phase = :playing(state, noon)
    heard = told(attic.act(0, :make(:play(card("C4"))), noon), 0)
    chosen.add((heard.cut_text("bot1 plays ").1 else panic("bot1 didn't play"))[..2])
  }

  expect chosen.keys().sorted().join(" ") == match level {
    :easy => "A2 C4 G4"
    :normal => "A2"
    :hard => "G4"
  }
}

test "a swap is told to everyone, and the new hand only to its player" {
  var attic = room_with(dealt(2, "C1 C2 D1 E3 G4  D2 F1 G3 A4 B4", next: "A1 A2 B2 F1 F3 E1"))
  other_hand = attic.act(1, :hand, noon)
  messages = attic.act(0, :swap, noon)
  news = "p0 swaps their hand, and has 1 swap left.\n"
  expect told(messages, 1) == news
  expect told(messages, 0) == news + told(attic.act(0, :hand, noon), 0)
  expect told(messages, 0).starts_with("{news}\nYour turn, at bar 1, beat 1.\n")
  expect told(messages, 0).ends_with("Your hand: F1 F3 A1 A2 B2\nPlay a card.\n")
  expect attic.act(1, :hand, noon) == other_hand

  expect attic.act(0, :make(:play(card("G4"))), noon) fails Refusal {
    reason: "That card isn't in your hand.",
  }

  var heard = attic.act(0, :make(:play(card("A2"))), noon)
  expect told(heard, 0).contains("Your hand: E1 F1 F3 A1 B2\n")
  while attic.game() is some(state) {
    heard += attic.act(state.turn, :make(state.legal_moves()[0]), noon)
  }

  expect heard.all(message => not message.text.contains("G4"))
}

test "whether a player may rest depends on the cards that they swapped for" {
  drawn = each("B1", "B2")
  var state = dealt(2, "C4 C2 D2 E3 G4  E3 F4 F4 F4 F4", next: "A3 F4 {drawn} C3 D3 F2 F2")
  play(edit state, "C4 E3")
  var attic = room_with(state)
  expect told(attic.act(0, :hand, noon), 0).contains("Your hand: (C2) (D2) (E3) (G4) (A3)\n")

  before = attic.act(0, :sheet, noon)
  screen = told(attic.act(0, :swap, noon), 0)
  expect screen.contains("Your turn, at bar 2, beat 4.\n")
  expect attic.act(0, :sheet, noon) == before
  if drawn == "B1" {
    expect attic.act(0, :make(:rest), noon) fails Refusal {
      reason: "You may only rest when none of your cards fits.",
    }

    expect told(attic.act(0, :make(:play(card("B1"))), noon), 1).starts_with("\np0 plays B1 ")
  } else {
    expect screen.ends_with("Nothing fits, so type rest.\n")
    expect told(attic.act(0, :make(:rest), noon), 1).starts_with("\np0 rests ")
  }
}

// Ten cards can be ordered in about 2^21.8 ways.
test "a swap draws enough unpredictable bits for any order of the cards that lie aside" {
  var attic = room_with(dealt(2, ""))
  _ = attic.act(0, :swap, noon)
  before = random_bits_drawn()
  _ = attic.act(0, :swap, noon)
  expect random_bits_drawn() - before >= 21.7
}

test "when time runs out after a swap, the server plays from the new cards" {
  var attic = room_with(dealt(2, "C1 C2 D1 E3 G4", next: "A2 A2 A2 A2 A2"))
  _ = attic.act(0, :swap, noon)
  expect told(attic.time_out(noon + limits.turn), 1).contains("\np0 plays A2 ")
}
