import ./tune { Length }

fn Round.add(edit self, length: Length) {
  @tune.add(Note { start: @tune.beats_written, length, pitch: :c, writer: 0 })
}

fn Round.starts_under(self, length: Length) -> List<Beat> {
  note = Note { start: @tune.beats_written, length, pitch: :e, writer: 0 }
  @overlapping(note).map(other => other.start)
}

test "a note overlaps each note that it shares a beat with" {
  var round = Round { voice_count: 2 }
  for length in [1, 2, 1, 4] {
    expect round.starts_under(length) == []
    round.add(length)
  }

  expect round.starts_under(1) == [0]
  expect round.starts_under(2) == [0, 1]
  round.add(2)
  expect round.starts_under(2) == [1, 3]
}

test "the last bars overlap the first ones, where the tune loops" {
  var round = Round { voice_count: 2 }
  for _ in 0..11 { round.add(4) }
  expect round.starts_under(4) == [4, 36]
  expect round.duets(11, 1) == [Duet { first: 1, second: 0 }]
  expect round.duets(11, 9) == [Duet { first: 0, second: 1 }]
}

test "a late voice is finishing the tune when the first one starts again" {
  var round = Round { voice_count: 3 }
  for _ in 0..12 { round.add(4) }
  expect List.filled_by(3, voice => round.sung_by(voice, 1)?.start) == [0, 40, 28]
}
