// What a player can type.
import ./cards { Card, parse_card }
import ./computer { Level }
import ./game { Move }

const max_name_size = 12

// Others see a name, so it can't hold anything that would pass for a message or upset a column.
pub type Name = Text where is_name(it)

fn is_name(word: Str) -> Bool {
  1 <= word.size <= max_name_size and word.bytes.all(byte => byte.is_letter() or byte.is_digit())
}

pub type Command =
  | join(room: Name, player: Name)
  | rejoin(room: Name, key: Text)
  | add(Level)
  | remove(computer: Name)
  | act(Action)
  | leave
  | help
  | rules
  | quit

// What a player can do inside a room.
pub type Action = start | make(Move) | swap | preview(Card) | hand | sheet

// A line that's turned down, with the reason for the player who typed it.
pub data Refusal { reason: Text }

pub const no_such_computer = Refusal { reason: "No computer in this room has that name." }

pub const computer_hint = "To play the computer, join a room and type add."

pub const help = """
  Commands:
    join ROOM NAME   sit down in a room, which opens if it's new
    add LEVEL        seat a computer that's easy, normal or hard, or just add for normal
    remove NAME      send a computer out of the room
    start            deal the cards, once two to five players are in the room
    play CARD        add a note to the tune, as in play E2, or just E2
    try CARD         see what a card would score, without playing it
    rest             be silent for a beat, when none of your cards fits
    swap             trade your five cards for new ones before you move, twice in a game
    hand             show your cards, and whose turn it is
    sheet            show the voices, chords and clashes, or between games the last result
    leave            leave the room
    rejoin ROOM KEY  take your seat back, with the key that you were given on joining
    rules            explain the game
    help             show this list
    quit             hang up

  """

// Only a player's name keeps its capitals.
pub fn parse(line: Str) -> Command fails Refusal {
  lowered = line.lower_ascii()
  match lowered.words().list() {
    ["join", room, _] => :join(parse_name(room), parse_name(line.words().list()[2]))
    ["join", ..] => fail Refusal { reason: "Name a room and yourself, as in: join attic ann" }
    ["rejoin", room, key] => :rejoin(parse_name(room), key)
    ["add"] => :add(:normal)
    ["add", word] if Level.from_name(word) is some(level) => :add(level)
    ["add", ..] => fail Refusal { reason: "A level is easy, normal or hard." }
    ["remove", word] if Name.of(word) is some(name) => :remove(name)
    ["remove", ..] => fail no_such_computer
    ["start"] => :act(:start)
    ["play", word] => :act(:make(:play(read_card(word))))
    [word] if parse_card(word) is some(card) => :act(:make(:play(card)))
    ["try", word] => :act(:preview(read_card(word)))
    ["rest"] => :act(:make(:rest))
    ["swap"] => :act(:swap)
    ["swap", ..] => fail Refusal { reason: "A swap changes your whole hand, so type just swap." }
    ["hand"] => :act(:hand)
    ["sheet"] => :act(:sheet)
    ["leave"] => :leave
    ["help"] => :help
    ["rules"] => :rules
    ["quit"] => :quit
    else => fail Refusal { reason: "That isn't a command. Type help for a list." }
  }
}

fn parse_name(word: Str) -> Name fails Refusal {
  Name.of(word) else fail Refusal { reason: "A name is 1 to {max_name_size} letters or digits." }
}

fn read_card(word: Str) -> Card fails Refusal {
  parse_card(word) else fail Refusal { reason: "A card is a letter and a length, such as E2." }
}
