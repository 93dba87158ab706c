// One room and the players in it. Each change returns what the players should be told.
import ./command { Name, Refusal }

const max_players = 5

pub type ClientId = Int
pub data Message { to: ClientId, text: Text }

data Member { name: Name, client: ClientId }

pub type Room { name: Name, members: List<Member> = [] }

pub fn Room.new(take name: Name) -> Room { Room { name } }

pub fn Room.is_deserted(self) -> Bool { @members.is_empty() }

pub fn Room.join(edit self, client: ClientId, take name: Name) -> List<Message> fails Refusal {
  if @members.size >= max_players { fail Refusal { reason: "That room is full." } }
  if @members.any(member => member.name.equals_no_case_ascii(name)) {
    fail Refusal { reason: "Someone in that room has that name." }
  }

  @members.push(Member { name, client })
  @to_everyone("{name} joins. {@roll_call()}")
}

pub fn Room.leave(edit self, client: ClientId) -> List<Message> {
  member = @members.remove(@seat_of(client))
  @to_everyone("{member.name} leaves. {@roll_call()}")
}

fn Room.seat_of(self, client: ClientId) -> Size {
  @members.find_where(member => member.client == client) else panic("the client isn't in this room")
}

fn Room.names(self) -> List<Text> { @members.map(member => "{member.name}") }

fn Room.roll_call(self) -> Text { "In {@name}: {@names().join(", ")}.\n" }

fn Room.to_everyone(self, text: Str) -> List<Message> {
  @members.map(member => Message { to: member.client, text })
}
