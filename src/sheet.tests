import random
import ./cards
import ./fixtures { dealt, play }
import ./game { Game }
import ./round { VoiceCount }

fn opening() -> Round {
  var state = dealt(2, "C2 E2 G3 A4 A4  D2 G4 F4 F4 F4")
  play(edit state, "C2 D2 G3 rest E2")
  state.round
}

test "the voices are aligned, with each chord and clash beside them" {
  var state = dealt(2, "C2 G4 A4 A4 A4  D2 E3 F4 F4 F4")
  play(edit state, "C2 D2 G4 E3")
  expect voices(state.round, ["annabelle", "bob"]) == """
           annabelle  bob     together
    delay  0 bars     2 bars
    -----  bar 1      bar 11
        1  C          .
        2  |          .
        3  D          .
        4  |          .
    -----  bar 2      bar 12
        1  G          .
        2  |          .
        3  |          .
        4  |          .
    -----  bar 3      bar 1
        1  E          C       third C-E
        2  |          |       third C-E
        3  |          D       CLASH D-E
        4  .          |
    -----  bar 4      bar 2
        1  .          G
        2  .          |
        3  .          |
        4  .          |
    -----  bar 5      bar 3
        1  .          E
        2  .          |
        3  .          |
        4  .          .

    """
}

test "the current bar is shown above those that it meets" {
  expect current_bar(opening(), 1) == """
      beat   1  2  3  4
      bar 3  E  -  .  .
      bar 1  C  -  D  -  counts x2
      It sets traps for bar 5.

    """
}

expect melody(opening().tune) == "C2 D2 | G3 z | E2 "

// Reads the printed columns as singers would, and uses none of the code that printed them.
test "a finished sheet has one tune in every column, and misses no chord or clash" (
  voice_count: VoiceCount,
  seed: u32,
) {
  var rng = random.new(seed)
  var state = Game(voice_count, cards.shuffled_deck(edit rng), 0)
  while rng.choice(state.legal_moves()) is some(move) { _ = state.make(state.turn, move) }

  printed = voices(state.round, List.filled_by(voice_count, voice => "p{voice}"))
  rows =
    printed.lines()[2..].filter(line => not line.starts_with("-")).map(line => line.words().list())
  expect rows.size == 48

  written =
    state.round.tune.notes.map(note => (note.pitch?.letter else "z").repeat(note.length)).join("")
  delays = if voice_count == 3 { [0, 8, 20, 0, 0] } else { [0, 8, 16, 24, 32] }
  var singing = List.filled(voice_count, "")
  for time, row in rows {
    for voice in 0..voice_count {
      if row[1 + voice] != "|" { singing[voice] = row[1 + voice] }
      at = (time + 48 - delays[voice]) % 48
      expect singing[voice] == written[at..at + 1]
    }

    remark = row[1 + voice_count..]
    expect remark.is_empty() == (singing.count(letter => letter != "z") < 2)
    for pair in ["C-D", "C-B", "D-E", "E-F", "F-G", "F-B", "G-A", "A-B"] {
      is_sung = singing.has(pair[..1]) and singing.has(pair[2..])
      expect (remark.has("CLASH") and remark.has(pair)) == is_sung
    }
  }
}
