// Pitches, and how they sound together. A pitch has no octave, since each singer picks their own.

pub table Pitch | letter: Str | semitones: u8 {
  c             | "C"         | 0
  d             | "D"         | 2
  e             | "E"         | 4
  f             | "F"         | 5
  g             | "G"         | 7
  a             | "A"         | 9
  b             | "B"         | 11
}

// With no octaves, a sixth is a third upside down, and a fourth is a fifth.
pub table Interval | points: Int {
  third            | 2
  fifth            | 1
  unison           | 0
  clash            | -2
}

pub fn interval(one: Pitch, other: Pitch) -> Interval {
  match (Int(one.semitones) - other.semitones).abs() {
    0 => :unison
    3 | 4 | 8 | 9 => :third
    5 | 7 => :fifth
    else => :clash
  }
}

// The rule as players are taught it, by letters and not by semitones.
pub proof fn neighbors_and_the_tritone_clash(one: Pitch, other: Pitch) {
  claim interval(one, other) == interval(other, one)
  claim (interval(one, other) == :clash)
    == ((Int(one) - Int(other)).abs() is 1 | 6 or (one, other) is (:b, :f) | (:f, :b))
}

// What two pitches score on a beat, by how many letters apart they are.
pub spec fn points_between(one: Pitch, other: Pitch) -> Int {
  if (one, other) is (:b, :f) | (:f, :b) { return -2 }
  match (Int(one) - Int(other)).abs() {
    0 => 0
    2 | 5 => 2
    3 | 4 => 1
    else => -2
  }
}

pub proof fn intervals_score_as_taught(one: Pitch, other: Pitch) {
  claim interval(one, other).points == points_between(one, other)
}

// What several voices make on one beat.
pub type Sound =
  | too_few_voices
  | unison(Pitch)
  | pair(Pitch, Pitch)
  | triad(root: Pitch, is_major: Bool)
  | clashes(List<(Pitch, Pitch)>)

// Whether a sound says just what's sung: every clash if there is one, and otherwise every pitch.
pub spec fn Sound.is_true_of(self, sung: [Pitch]) -> Bool {
  if sung.size < 2 { return self is :too_few_voices }
  match self {
    :too_few_voices => false
    :unison(only) => every pitch: Pitch { sung.has(pitch) == (pitch == only) }
    :pair(low, high) => has_no_clash(sung)
      and low != high
      and every pitch: Pitch { sung.has(pitch) == (pitch == low or pitch == high) }
    :triad(root, is_major) => has_no_clash(sung)
      and is_major == (root is :c | :f | :g)
      and every pitch: Pitch {
        sung.has(pitch) == ((Int(pitch) - Int(root)).floor_mod(7) is 0 | 2 | 4)
      }
    :clashes(pairs) => not has_no_clash(sung) and every low: Pitch {
      every high: Pitch { pairs.has((low, high)) == is_clash_in(sung, low, high) }
    }
  }
}

spec fn has_no_clash(sung: [Pitch]) -> Bool {
  every low: Pitch {
    every high: Pitch { not is_clash_in(sung, low, high) }
  }
}

spec fn is_clash_in(sung: [Pitch], low: Pitch, high: Pitch) -> Bool {
  Int(low) < Int(high) and sung.has(low) and sung.has(high) and points_between(low, high) < 0
}

// `sung` has a pitch for each voice that's singing.
pub fn sound_of(sung: [Pitch]) -> Sound {
  claim result.is_true_of(sung)

  if sung.size < 2 { return :too_few_voices }
  pitches = Pitch.all.filter(pitch => sung.has(pitch))
  clashes = clashes_among(pitches)
  prove every pitch: Pitch { pitches.has(pitch) == sung.has(pitch) }
  prove every low: Pitch {
    every high: Pitch { clashes.has((low, high)) == is_clash_in(sung, low, high) }
  }

  if not clashes.is_empty() {
    prove is_clash_in(sung, clashes[0].0, clashes[0].1)
    return :clashes(clashes)
  }

  prove has_no_clash(sung)

  match pitches {
    [only] => :unison(only)
    [low, high] => :pair(low, high)
    else => {
      // Any four letters include two neighbors, and three that don't clash are a triad.
      root = pitches.first_where(pitch => pitches.has(pitch.up(2)) and pitches.has(pitch.up(4)))
        else panic("pitches that don't clash make a triad")
      prove every pitch: Pitch {
        sung.has(pitch) == ((Int(pitch) - Int(root)).floor_mod(7) is 0 | 2 | 4)
      } by {
        a_triad_has_no_room(sung, root, pitch)
      }

      :triad(root, (Int(root.up(2).semitones) - root.semitones).floor_mod(12) == 4)
    }
  }
}

fn clashes_among(pitches: [Pitch]) -> List<(Pitch, Pitch)> {
  claim every low: Pitch {
    every high: Pitch { result.has((low, high)) == is_clash_in(pitches, low, high) }
  }

  pitches
    .flat_map(low => pitches.map(high => (low, high)))
    .filter(((low, high)) => Int(low) < Int(high) and interval(low, high) == :clash)
}

// Every other letter is a neighbor of one of the three.
proof fn a_triad_has_no_room(sung: [Pitch], root: Pitch, pitch: Pitch) {
  require has_no_clash(sung)
  require sung.has(root), sung.has(root.up(2)), sung.has(root.up(4))
  claim sung.has(pitch) == ((Int(pitch) - Int(root)).floor_mod(7) is 0 | 2 | 4)
}

fn Pitch.up(self, steps: u8) -> Pitch { Pitch.all[(Int(self) + steps) % Pitch.all.size] }

pub fn Sound.description(self) -> Text {
  match self {
    :too_few_voices => ""
    :unison(pitch) => "unison {pitch.letter}"
    :pair(low, high) => "{interval(low, high).name} {low.letter}-{high.letter}"
    :triad(root, is_major) => "{root.letter} {if is_major { "major" } else { "minor" }}"
    :clashes(pairs) => "CLASH " + pairs.map(((low, high)) => "{low.letter}-{high.letter}").join(" ")
  }
}
