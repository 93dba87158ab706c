// One room and the players in it. Each change returns what the players should be told.
import random
import ./cards
import ./command { Action, Name, Refusal }
import ./commentary
import ./game { Game, Move }
import ./round { VoiceCount }
import ./sheet
import ./tune { Voice, max_voices }

pub type ClientId = Int
pub data Message { to: ClientId, text: Text }

data Member { name: Name, client: ClientId }

// A member's position is their voice. `game` is none between games.
pub type Room { name: Name, members: List<Member> = [], game: Game? = none }

pub fn Room.new(take name: Name) -> Room { Room { name } }

pub fn Room.is_deserted(self) -> Bool { @members.is_empty() }

pub fn Room.join(edit self, client: ClientId, take name: Name) -> List<Message> fails Refusal {
  if @game is not none {
    fail Refusal { reason: "That room is in the middle of a game." }
  }

  if @members.size >= max_voices { fail Refusal { reason: "That room is full." } }
  if @members.any(member => member.name.equals_no_case_ascii(name)) {
    fail Refusal { reason: "Someone in that room has that name." }
  }

  @members.push(Member { name, client })
  @to_everyone("{name} joins. {@roll_call()}")
}

pub fn Room.leave(edit self, client: ClientId) -> List<Message> {
  member = @members.remove(@seat_of(client))
  ending = if @game.take() is none { "" } else { "The game is off.\n" }
  @to_everyone("{member.name} leaves. {@roll_call()}{ending}")
}

pub fn Room.act(edit self, client: ClientId, action: Action) -> List<Message> fails Refusal {
  seat = @seat_of(client)
  reply = match action {
    :start => return @start()
    :make(move) => return @make(seat, move)
    :hand => commentary.view(@current_game(), @names(), seat)
    :sheet => {
      state = @current_game()
      sheet.voices(state.round, @names()) + commentary.scores(state, @names())
    }
  }

  [Message { to: client, text: reply }]
}

fn Room.start(edit self) -> List<Message> fails Refusal {
  if @game is not none { fail Refusal { reason: "The game has already started." } }
  voice_count = VoiceCount.of(@members.size)
    else fail Refusal { reason: "A round needs at least two players." }

  var rng = random.new(Random.below(Int.max_value()))
  state = Game(voice_count, cards.shuffled_deck(edit rng), rng.below(voice_count))
  opening = commentary.opening(state.round, @names())
  @game = state
  @to_everyone(opening) + @views()
}

fn Room.make(edit self, seat: Voice, move: Move) -> List<Message> fails Refusal {
  names = @names()
  edit state = @game else fail no_game()
  outcome = state.make(seat, move) catch reason {
    fail Refusal { reason: commentary.objection(reason) }
  }

  report = commentary.report(outcome, names)
  if state.is_over() {
    finale = commentary.finale(state, names)
    @game = none
    return @to_everyone(report + finale)
  }

  scores = if outcome.rulings.is_empty() { "" } else { commentary.scores(state, names) }
  @to_everyone(report + scores) + @views()
}

// Shows each player their own hand, and whose turn it is.
fn Room.views(self) -> List<Message> {
  state = @game else panic("only a game in progress has views")
  List.filled_by(@members.size, seat => Message {
    to: @members[seat].client,
    text: commentary.view(state, @names(), seat),
  })
}

fn Room.current_game(self) -> read Game fails Refusal { @game else fail no_game() }

fn no_game() -> Refusal {
  Refusal { reason: "There's no game yet. Type start to deal." }
}

fn Room.seat_of(self, client: ClientId) -> Voice {
  @members.find_where(member => member.client == client) else panic("the client isn't in this room")
}

fn Room.names(self) -> List<Text> { @members.map(member => "{member.name}") }

fn Room.roll_call(self) -> Text { "In {@name}: {@names().join(", ")}.\n" }

fn Room.to_everyone(self, text: Str) -> List<Message> {
  @members.map(member => Message { to: member.client, text })
}
