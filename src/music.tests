import ./fixtures { chord_name }

fn describe(letters: Str) -> Text {
  sung = letters.words().map(word => Pitch.from_name(word) else panic("not a pitch"))
  sound_of(sung).description()
}

test "an interval follows from how many letters apart its pitches are" {
  low = each(Pitch.all)
  expect interval(low, low) == :unison
  expect interval(low, low.up(1)) == :clash
  expect interval(low, low.up(2)) == :third
  expect interval(low, low.up(4)) == if low == :b { :clash } else { :fifth }
}

expect describe("") == ""
expect describe("c") == ""
expect describe("g g g") == "unison G"
expect describe("e c e") == "third C-E"
expect describe("c f") == "fifth C-F"
expect describe("g c e c") == "C major"
expect describe("d f a") == "D minor"
expect describe("e g b") == "E minor"
expect describe("c f a") == "F major"
expect describe("b d g") == "G major"
expect describe("c e a") == "A minor"
expect describe("b d f") == "CLASH F-B"
expect describe("b c d c f") == "CLASH C-D C-B F-B"

test "every set of pitches is named, with each of its clashes" {
  set = each(1..128)
  sung = Pitch.all.filter(pitch => ((set >> Int(pitch)) & 1) == 1)
  expect sound_of(sung + sung).description() == chord_name((sung + sung).map(pitch => pitch.letter))
}
