// One room and the players in it. Each change returns what the players should be told.
import codec
import random
import sha256
import ./cards
import ./command { Action, Name, Refusal }
import ./commentary
import ./game { Game, Illegal, Move }
import ./round { VoiceCount }
import ./sheet
import ./tune { Voice, max_voices }

pub type ClientId = Int
pub data Message { to: ClientId, text: Text }

// `client` is none for a player who has left in the middle of a game. `key` lets them back in.
data Member { name: Name, client: ClientId?, key: Text }

// A member's position is their voice. `game` is none between games.
pub type Room { name: Name, members: List<Member> = [], game: Game? = none }

pub fn Room.new(take name: Name) -> Room { Room { name } }

pub fn Room.is_deserted(self) -> Bool { @members.all(member => member.client is none) }

pub fn Room.join(edit self, client: ClientId, take name: Name) -> List<Message> fails Refusal {
  if @game is not none {
    fail Refusal { reason: "That room is in the middle of a game." }
  }

  if @members.size >= max_voices { fail Refusal { reason: "That room is full." } }
  if @members.any(member => member.name.equals_no_case_ascii(name)) {
    fail Refusal { reason: "Someone in that room has that name." }
  }

  @members.push(Member { name, client, key: codec.hex(Random.bytes(16)) })
  @to_everyone("{name} joins. {@roll_call()}")
}

// A voice can't drop out of a round, so during a game the seat is kept, and the server plays it.
pub fn Room.leave(edit self, client: ClientId) -> List<Message> {
  seat = @seat_of(client)
  name = @members[seat].name
  if @game is none {
    _ = @members.remove(seat)
    return @to_everyone("{name} leaves. {@roll_call()}")
  }

  @members[seat].client = none
  notice = @to_everyone("{name} leaves, and the server will play their cards.\n")
  if @game?.turn == seat { notice + @carry_on() } else { notice }
}

// Gives a seat in the current game to whoever has its key. The server may not yet have noticed that
// the player's old connection is dead, so this also returns any client that held the seat.
pub fn Room.rejoin(edit self, client: ClientId, key: Str) -> (List<Message>, ClientId?)
    fails Refusal {
  state = @game else fail no_such_seat()
  seat =
    @members.find_where(member => sha256.constant_time_eq(member.key, key)) else fail no_such_seat()

  displaced = replace(edit @members[seat].client, client)
  news = @to_everyone("{@members[seat].name} is back.\n")
  view = commentary.scores(state, @names()) + commentary.view(state, @names(), seat)
  (news + [Message { to: client, text: view }], displaced)
}

pub fn no_such_seat() -> Refusal {
  Refusal { reason: "No game there has a seat with that key." }
}

pub fn Room.act(edit self, client: ClientId, action: Action) -> List<Message> fails Refusal {
  seat = @seat_of(client)
  reply = match action {
    :start => return @start()
    :make(move) => return @make(seat, move) + @carry_on()
    :preview(card) => {
      outcome = @current_game().preview(seat, :play(card)) catch Illegal(reason) {
        fail refused(reason)
      }

      commentary.preview(outcome, @names())
    }
    :hand => commentary.view(@current_game(), @names(), seat)
    :sheet => {
      state = @current_game()
      sheet.voices(state.round, @names()) + commentary.scores(state, @names())
    }
  }

  [Message { to: client, text: reply }]
}

fn Room.start(edit self) -> List<Message> fails Refusal {
  if @game is not none { fail Refusal { reason: "The game has already started." } }
  voice_count = VoiceCount.of(@members.size)
    else fail Refusal { reason: "A round needs at least two players." }

  var rng = random.new(Random.below(Int.max_value()))
  @begin(Game(voice_count, cards.shuffled_deck(edit rng), rng.below(voice_count)))
}

// Announces a game that has just been dealt, and gives each player their key.
fn Room.begin(edit self, take state: Game) -> List<Message> {
  opening = commentary.opening(state.round, @names())
  @game = state
  keys = @members.filter_map(member => Message {
    to: try member.client,
    text: "If you're cut off, come back with: rejoin {@name} {member.key}\n",
  })

  @to_everyone(opening) + keys + @carry_on()
}

// Makes a move, and tells everyone how it was judged.
fn Room.make(edit self, seat: Voice, move: Move) -> List<Message> fails Refusal {
  names = @names()
  edit state = @game else fail no_game()
  outcome = state.make(seat, move) catch reason { fail refused(reason) }

  has_scores = not outcome.rulings.is_empty() and not state.is_over()
  scores = if has_scores { commentary.scores(state, names) } else { "" }
  @to_everyone(commentary.report(outcome, names) + scores)
}

// Plays for whoever is away, until it's the turn of someone who's here or the game is over.
fn Room.carry_on(edit self) -> List<Message> {
  claim before Game.make(state, _, move) { not state.is_over() and move == state.best_move() }

  var messages = List<Message>()
  loop {
    state = @game else panic("there's a game to carry on")
    if state.is_over() { return messages + @finish(state) }
    if @members[state.turn].client is not none { return messages + @views(state) }

    messages += @make(state.turn, state.best_move()) catch _ { panic("the best move is legal") }
  }
}

fn Room.finish(edit self, state: Game) -> List<Message> {
  messages = @to_everyone(commentary.finale(state, @names()))
  @game = none
  @members.retain(member => member.client is not none)
  messages
}

// Shows each player their own hand, and whose turn it is.
fn Room.views(self, state: Game) -> List<Message> {
  var messages = List<Message>()
  for seat, member in @members {
    client = member.client else continue
    messages.push(Message { to: client, text: commentary.view(state, @names(), seat) })
  }

  messages
}

fn Room.current_game(self) -> read Game fails Refusal { @game else fail no_game() }

fn refused(reason: Illegal) -> Refusal { Refusal { reason: commentary.objection(reason) } }

fn no_game() -> Refusal {
  Refusal { reason: "There's no game yet. Type start to deal." }
}

fn Room.seat_of(self, client: ClientId) -> Voice {
  @members.find_where(member => member.client == client) else panic("the client isn't in this room")
}

fn Room.names(self) -> List<Text> { @members.map(member => "{member.name}") }

fn Room.roll_call(self) -> Text { "In {@name}: {@names().join(", ")}.\n" }

fn Room.to_everyone(self, text: Str) -> List<Message> {
  @members.filter_map(member => Message { to: try member.client, text })
}
