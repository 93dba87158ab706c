import random
import ./fixtures { chord_name, dealt, play, seeded_deck }
import ./game { Game }
import ./round { VoiceCount }

fn opening() -> Round {
  var state = dealt(2, "C2 E2 G3 A4 A4  D2 G4 F4 F4 F4")
  play(edit state, "C2 D2 G3 rest E2")
  state.round
}

test "the voices are aligned, with each chord and clash beside them" {
  var state = dealt(2, "C2 G4 A4 A4 A4  D2 E3 F4 F4 F4")
  play(edit state, "C2 D2 G4 E3")
  expect voices(state.round, ["annabelle", "bob"]) == """
           annabelle  bob     together
    delay  0 bars     2 bars
    -----  bar 1      bar 11
        1  C          .
        2  |          .
        3  D          .
        4  |          .
    -----  bar 2      bar 12
        1  G          .
        2  |          .
        3  |          .
        4  |          .
    -----  bar 3      bar 1
        1  E          C       third C-E
        2  |          |       third C-E
        3  |          D       CLASH D-E
        4  .          |
    -----  bar 4      bar 2
        1  .          G
        2  .          |
        3  .          |
        4  .          |
    -----  bar 5      bar 3
        1  .          E
        2  .          |
        3  .          |
        4  .          .

    """
}

test "the current bar is shown above those that it meets" {
  expect current_bar(opening(), 1) == """
      beat   1  2  3  4
      bar 3  E  -  .  .
      bar 1  C  -  D  -  counts x2
      It sets traps for bar 5.

    """
}

expect melody(opening().tune) == "C2 D2 | G3 z | E2 "

test "after every move, the sheet has one tune in every column, and names every chord and clash" (
  voice_count: VoiceCount,
  seed: u32,
) {
  var rng = random.new(seed)
  var state = Game(voice_count, seeded_deck(edit rng), 0)
  read_sheet(state.round)
  while rng.choice(state.legal_moves()) is some(move) {
    _ = state.make(state.turn, move)
    read_sheet(state.round)
  }
}

// Reads the printed columns as singers would, and uses none of the code that printed them.
fn read_sheet(sung: Round) {
  printed = voices(sung, List.filled_by(sung.voice_count, voice => "p{voice}"))
  delays =
    (if sung.voice_count == 3 { [0, 8, 20, 0, 0] } else { [0, 8, 16, 24, 32] })[..sung.voice_count]
  letters = sung.tune.notes
    .map(note => (note.pitch?.letter else "z").repeat(note.length))
    .join("")
    .pad_end(48, '.')
  marks = sung.tune.notes
    .map(note => (note.pitch?.letter else "z").pad_end(note.length, '|'))
    .join("")
    .pad_end(48, '.')

  var expected = List<Text>()
  for time in 0..48 {
    places = delays.map(delay => (time + 48 - delay) % 48)
    if places.all(at => letters[at - at % 4] == '.') { continue }

    if time % 4 == 0 {
      expected.push("----- " + places.map(at => "bar {at / 4 + 1}").join(" "))
    }

    cells = places.map(at => marks[at..at + 1]).join(" ")
    singing =
      places.map(at => letters[at..at + 1]).filter(letter => letter != "." and letter != "z")
    expected.push("{time % 4 + 1} {cells} {chord_name(singing)}".trim())
  }

  expect printed.lines()[2..].map(line => line.words().list().join(" ")) == expected
}
