fn Tune.add_c(edit self, length: Length) {
  @add(Note { start: @beats_written, length, pitch: :c, writer: 0 })
}

test "a note fits only in what's left of its bar" {
  var tune = Tune()
  expect tune.fits(4)
  tune.add_c(3)
  expect tune.fits(1) and not tune.fits(2)
  tune.add_c(1)
  expect tune.fits(4)
}

test "nothing fits after the twelfth bar" {
  var tune = Tune()
  for _ in 0..12 {
    expect not tune.is_complete()
    tune.add_c(4)
  }

  expect tune.is_complete() and not tune.fits(1)
}

test "a note is found on each of its beats" {
  var tune = Tune()
  tune.add_c(1)
  tune.add_c(2)
  expect List.filled_by(4, beat => tune.note_at(beat)?.start) == [0, 1, 1, none]
}
