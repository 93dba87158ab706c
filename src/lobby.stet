// The state that all connections share: the rooms, and what each client has yet to be sent.
import shared_state { KeyQueue, SharedState, Table, Tx, Visitor }
import tasks
import ./command { Command, Name, Refusal }
import ./commentary
import ./refusals
import ./room { ClientId, Departure, Message, Room, TimeLimits }

pub const max_outbox_size = 64 << 10  // A client that falls further behind is disconnected.

// Other players can cause any number of notices, so those mustn't be able to fill an outbox. All
// else that they can cause is limited by the game, which waits for each connected player's turn.
const max_backlog_for_notices = 32 << 10

pub const output_added = tasks.Notify.new()

pub shared port Shared = SharedState<Lobby>

// If `is_last` is set, the connection ends after this text.
pub data Outbox { text: Text = "", is_last: Bool = false }

data Client { outbox: Outbox = Outbox {}, room: Name? = none }

// A room with no clients stays open only to keep a game.
pub type Lobby {
  limits: TimeLimits,
  max_kept_games: Size = 1000,
  clients: Table<ClientId, Client> = Table(),
  rooms: Table<Name, Room> = Table(),
  kept: KeyQueue<Name> = KeyQueue(),  // the rooms with no clients, in the order that they emptied
  next_id: ClientId = 0,
}

fn Lobby.visit_tables(edit self, edit visitor: Visitor) {
  @clients.visit(edit visitor)
  @rooms.visit(edit visitor)
  @kept.visit(edit visitor)
}

pub fn new(limits: TimeLimits) -> SharedState<Lobby> {
  shared_state.new(Lobby { limits }, Lobby.visit_tables)
}

pub fn Lobby.connect(edit self) -> ClientId {
  id = @next_id
  @next_id += 1
  @clients.put(id, Client {})
  id
}

// A cleanup calls this, so it has to be safe to repeat.
pub fn Lobby.disconnect(edit self, edit tx: Tx, id: ClientId, now: MonotonicTime) {
  if not @clients.has(id) { return }
  if @clients.at(id).room is some(name) { @leave(edit tx, id, name, :cut_off, now) }
  @clients.remove(id)
}

pub fn Lobby.run(edit self, edit tx: Tx, id: ClientId, request: Command, now: MonotonicTime)
    fails Refusal {
  // A client can be dismissed while its line is being read, and would never see the answer.
  if @clients.at(id).outbox.is_last { return }

  match request {
    :join(room_name, player) => @join(edit tx, id, room_name, player)
    :rejoin(room_name, key) => @rejoin(edit tx, id, room_name, key, now)
    :add(level) => @ask_room(edit tx, id, own => own.add_computer(level))
    :remove(computer) => @ask_room(edit tx, id, own => own.remove_computer(computer))
    :act(action) => @ask_room(edit tx, id, own => own.act(id, action, now))
    :leave => {
      name = @room_of(id)
      @leave(edit tx, id, name, :by_choice, now)
      @tell(edit tx, id, "You leave {name}.\n")
    }
    :help => @tell(edit tx, id, command.help)
    :rules => @tell(edit tx, id, commentary.rules(@limits.turn, @limits.keep))
    :quit => {
      if @clients.at(id).room is some(name) { @leave(edit tx, id, name, :by_choice, now) }
      @dismiss(edit tx, id, "Goodbye.\n")
    }
  }
}

// Runs a client's request in their own room, and delivers what the room says.
fn Lobby.ask_room(
  edit self,
  edit tx: Tx,
  id: ClientId,
  request: fn(edit Room) -> List<Message> fails Refusal,
) fails Refusal {
  name = @room_of(id)
  messages = request(edit @rooms.at_to_edit(name))
  @deliver(edit tx, messages, asker: id)
}

fn Lobby.join(edit self, edit tx: Tx, id: ClientId, name: Name, player: Name) fails Refusal {
  @enter(id, name)
  messages = @rooms.get_or_insert(name, Room(name, @limits)).join(id, player)
  @deliver(edit tx, messages, asker: id)
}

fn Lobby.rejoin(edit self, edit tx: Tx, id: ClientId, name: Name, key: Str, now: MonotonicTime)
    fails Refusal {
  @enter(id, name)
  edit found = @rooms.get_to_edit(name) else fail refusals.no_such_seat
  (messages, displaced) = found.rejoin(id, key, now)
  @kept.remove(name)
  if displaced is some(other) {
    @clients.at_to_edit(other).room = none
    @dismiss(edit tx, other, "Your seat has moved to another connection.\n")
  }

  @deliver(edit tx, messages, asker: id)
}

// If the room then refuses the client, this is undone along with the rest of the change.
fn Lobby.enter(edit self, id: ClientId, name: Name) fails Refusal {
  edit client = @clients.at_to_edit(id)
  if client.room is not none { fail refusals.already_in_a_room }
  client.room = name
}

fn Lobby.leave(
  edit self,
  edit tx: Tx,
  id: ClientId,
  name: Name,
  departure: Departure,
  now: MonotonicTime,
) {
  @clients.at_to_edit(id).room = none
  messages = @rooms.at_to_edit(name).leave(id, departure, now)
  if @rooms.at(name).is_abandoned() {
    @close(name)
  } else if @rooms.at(name).is_deserted() {
    @keep(name)
  }

  @deliver(edit tx, messages, asker: id)
}

fn Lobby.keep(edit self, name: Name) {
  @kept.push_back(name)
  if @kept.size() > @max_kept_games and @kept.first() is some(oldest) { @close(oldest) }
}

fn Lobby.close(edit self, name: Name) {
  @rooms.remove(name)
  @kept.remove(name)
}

pub fn Lobby.overdue_rooms(self, now: MonotonicTime) -> List<Name> {
  @rooms.keys_where((_, found) => found.is_overdue(now))
}

// Players may have acted since the room was found to be overdue, so this looks again.
pub fn Lobby.expire(edit self, edit tx: Tx, name: Name, now: MonotonicTime) {
  edit found = @rooms.get_to_edit(name) else return
  if not found.is_overdue(now) { return }
  if found.is_deserted() { return @close(name) }

  messages = found.time_out(now)
  @deliver(edit tx, messages, asker: none)
}

fn Lobby.room_of(self, id: ClientId) -> Name fails Refusal {
  @clients.at(id).room else fail refusals.no_room
}

// A notice is also the answer to the command that caused it, so the asker always gets theirs.
fn Lobby.deliver(edit self, edit tx: Tx, messages: [Message], asker: ClientId?) {
  for message in messages {
    is_behind = @clients.at(message.to).outbox.text.size > max_backlog_for_notices
    if message.is_notice and is_behind and message.to != asker { continue }
    @tell(edit tx, message.to, message.text)
  }
}

pub fn Lobby.tell(edit self, edit tx: Tx, id: ClientId, text: Str) {
  edit outbox = @clients.at_to_edit(id).outbox
  if outbox.is_last { return }
  outbox.is_last = outbox.text.size + text.size > max_outbox_size
  outbox.text.add(if outbox.is_last { "You fell too far behind.\n" } else { text })
  tx.wake_all(output_added.derive(id))
}

// Ends a client's connection, once it has been sent its last words.
fn Lobby.dismiss(edit self, edit tx: Tx, id: ClientId, text: Str) {
  @tell(edit tx, id, text)
  @clients.at_to_edit(id).outbox.is_last = true
}

pub fn Lobby.has_output(self, id: ClientId) -> Bool { not @clients.at(id).outbox.text.is_empty() }

pub fn Lobby.take_outbox(edit self, id: ClientId) -> Outbox {
  replace(edit @clients.at_to_edit(id).outbox, Outbox {})
}
