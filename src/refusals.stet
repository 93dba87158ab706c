// Why the lobby or a room turns a command down. A malformed one is refused in command.stet.
import ./command { Refusal }
import ./commentary
import ./game { Illegal }

pub const no_room = Refusal { reason: "Join a room first, as in: join attic ann" }
pub const already_in_a_room = Refusal { reason: "Leave your room first." }

pub const room_is_full = Refusal { reason: "That room is full." }
pub const name_is_taken = Refusal { reason: "Someone in that room has that name." }
pub const game_is_on = Refusal { reason: "That room is in the middle of a game." }
pub const no_such_computer = command.no_such_computer

// These are for a key that opens no seat. The second is given while there's a result to see.
pub const no_such_seat = Refusal { reason: "No game there has a seat with that key." }

pub const missed_the_end = Refusal {
  reason: "That room's game is over. Join it, and type sheet for the result.",
}

pub const no_game = Refusal { reason: "There's no game yet. Type start to deal." }
pub const already_started = Refusal { reason: "The game has already started." }

pub const too_few_players = Refusal {
  reason: "A round needs at least two players. {command.computer_hint}",
}

pub fn illegal(reason: Illegal) -> Refusal { Refusal { reason: commentary.objection(reason) } }
