// What a room tells its players, and who is told. The game's own words are in commentary.stet.
part of room

// A notice says that a player joins, leaves or is back.
pub data Message { to: ClientId, text: Text, is_notice: Bool = false }

fn Room.to_everyone(self, text: Str, is_notice: Bool = false) -> List<Message> {
  @members.filter_map(member => Message { to: try member.client(), text, is_notice })
}

fn Room.announce_arrival(self, name: Str) -> List<Message> {
  @to_everyone("{name} joins. {@roll_call()}", is_notice: true)
}

fn Room.announce_free_seat(self, name: Str) -> List<Message> {
  @to_everyone("{name} leaves. {@roll_call()}", is_notice: true)
}

fn Room.announce_absence(self, name: Str) -> List<Message> {
  @to_everyone("{name} leaves, and the server will play their cards.\n", is_notice: true)
}

fn Room.welcome_back(self, seat: Voice, client: ClientId) -> List<Message> {
  name = @members[seat].name
  state = @game() else return @to_everyone("{name} is back. {@roll_call()}", is_notice: true)
  view = commentary.scores(state, @names()) + commentary.view(state, @names(), seat)
  @to_everyone("{name} is back.\n", is_notice: true) + [Message { to: client, text: view }]
}

fn Room.roll_call(self) -> Text {
  "In {@name}: {@members.map(member => member.listing()).join(", ")}.\n"
}

fn Member.listing(self) -> Text {
  if @player is :computer(level) { "{@name} ({level.name} computer)" } else { "{@name}" }
}

fn Room.key_messages(self) -> List<Message> {
  claim result.map(message => message.to) == @members.filter_map(member => member.client())

  @members.filter_map(member => @key_message(try member.client(), try member.key()))
}

fn Room.key_message(self, client: ClientId, key: Str) -> Message {
  Message { to: client, text: "If you're cut off, come back with: rejoin {@name} {key}\n" }
}

// Shows each player their own hand, and whose turn it is.
fn Room.views(self, state: Game) -> List<Message> {
  claim result.map(message => message.to) == @members.filter_map(member => member.client())
  claim every message in result {
    any seat, member in @members {
      member.client() == message.to and message.text == commentary.view(state, @names(), seat)
    }
  }

  claim every message in result { not message.is_notice }

  var messages = List<Message>()
  for seat, member in @members {
    client = member.client() else continue
    messages.push(Message { to: client, text: commentary.view(state, @names(), seat) })
  }

  messages
}

fn Room.announce_swap(self, state: Game, seat: Voice, client: ClientId) -> List<Message> {
  news = @to_everyone(commentary.swap(@members[seat].name, state.swaps_left[seat]))
  news + [Message { to: client, text: commentary.view(state, @names(), seat) }]
}

fn Room.announce_time_out(self, name: Str) -> List<Message> {
  @to_everyone("{name} is out of time, and the server plays for them.\n")
}

// A blank line sets the finale apart from the last move.
fn Room.announce_end(self, finale: Str) -> List<Message> { @to_everyone("\n{finale}") }
