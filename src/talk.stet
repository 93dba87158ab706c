// Handles one connection. All that a client is told goes through its outbox, so that its own
// replies and the news of other players arrive in the order that they happened.
import net
import shared_state
import tasks
import server/listener
import ./command { Command, Refusal }
import ./lobby { Shared }
import ./room { ClientId }

const max_line_size = 256

pub const options: listener.Options = listener.Options {
  idle_timeout: 1h,  // Players sit silent while the others think.
  shutdown_timeout: 4s,
  // Otherwise, while computers keep the core busy, a newcomer would wait seconds to be answered.
  queues_new_callers: false,
  files_per_connection: 0,
  // One outbox may fill while another is being sent.
  memory_per_connection: 2 * lobby.max_outbox_size + (32 << 10),
  limits: tasks.Limits { cpu: :per_slice(10s), memory: 4 << 20 },
}

const greeting = """
  A ROUND AGAINST ITSELF
  Type join ROOM NAME to sit down with your friends, or rules, or help.
  {command.computer_hint}

  """

// A line, as it was understood.
type Request = blank | command(Command) | malformed(Refusal)

// However the connection ends, its Visit is dropped, and the player's seat is given up.
unique type Visit { id: ClientId } cleanup disconnect(id)

fn disconnect(id: ClientId) {
  shared_state.change(Shared, (state, tx) => state.disconnect(edit tx, id, Clock.monotonic()))
}

pub fn handle_connection(edit connection: listener.Connection) {
  visit = Visit { id: shared_state.change(Shared, (state, _) => state.connect()) }
  connection.send(greeting)
  loop {
    outbox = shared_state.change(Shared, (state, _) => state.take_outbox(visit.id))
    connection.send(outbox.text)
    if outbox.is_last { return }

    connection.mark_idle()
    request = read_request(edit connection, visit.id) else continue

    // Others may act during any send or read. If they did so between a leave and a rejoin that
    // arrived together, this player would miss their move, so both are read before either is run.
    reads_ahead = request is :command(:leave) and has_whole_line(connection)
    next = if reads_ahead { read_request(edit connection, visit.id) } else { none }
    answer(visit.id, request)
    if next is some(following) { answer(visit.id, following) }
  }
}

// Waits for the client's next line. Returns none if there's something to send them first.
fn read_request(edit connection: listener.Connection, id: ClientId) -> Request? {
  line = try connection.read_line_or(
    max_line_size,
    lobby.output_added.derive(id),
    () => shared_state.read(Shared, state => state.has_output(id)),
  )

  text = line.utf8_lossy()
  if text.is_blank() { return :blank }
  :command(command.parse(text) catch refusal { return :malformed(refusal) })
}

// Whether a line has arrived that can be read at once, and isn't too long.
fn has_whole_line(connection: listener.Connection) -> Bool {
  connection.buffered().first_items(max_line_size).has('\n')
}

fn answer(id: ClientId, request: Request) {
  match request {
    :blank => {}
    :malformed(refusal) => refuse(id, refusal)
    :command(asked) => {
      // A refusal drops the change's edits.
      shared_state.change(Shared, (state, tx) => {
        state.run(edit tx, id, asked, Clock.monotonic())
      }) catch refusal {
        refuse(id, refusal)
      }
    }
  }
}

// People mistype, so a bad line doesn't cost them their seat.
fn refuse(id: ClientId, refusal: Refusal) {
  shared_state.change(Shared, (state, tx) => state.tell(edit tx, id, "! {refusal.reason}\n"))
}

pub fn send_goodbye(socket: net.Conn, reason: listener.EndReason) {
  text = match reason {
    :full => "The server is full. Try again later.\n"
    :draining => "The server is shutting down.\n"
    :idle => "You've been silent for too long. Goodbye.\n"
    :too_long => "That line is too long. Goodbye.\n"
    :stopped(_) | :closed | :aborted => return
  }

  _ = Net.write(socket, text)
}
