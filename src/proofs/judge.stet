// Why the rulings on a note add up to what the voices sound like.
part of judge

pub proof fn notes_score_as_they_sound(round: Round, note: Note, someone: Voice) {
  require is_in_one_bar(note)
  claim gain(judge(round, note), note.writer, someone) == earnings(round, note, someone)

  spec rulings = judge(round, note)
  prove every earlier in round.tune.notes {
    weighted_beats(round, note, earlier)
      == shared_beats(note, earlier) * weight(round, note.writer, note.bar(), earlier.bar())
  } by {
    beats_times_weight(round, note, earlier)
  }

  prove every ruling in rulings { round.tune.notes.has(ruling.earlier) }
  prove every ruling in rulings {
    ruling.gain(note.writer, someone) == share(round, note, ruling.earlier, someone)
  }

  sum_same(
    rulings,
    ruling => ruling.gain(note.writer, someone),
    ruling => share(round, note, ruling.earlier, someone),
  )
  prove gain(rulings, note.writer, someone)
    == rulings.map(ruling => ruling.earlier).sum(earlier => share(round, note, earlier, someone))
  filter_sum(
    round.overlapping(note),
    earlier => note.pitch is not none and earlier.pitch is not none,
    earlier => share(round, note, earlier, someone),
  )
  prove gain(rulings, note.writer, someone)
    == round.overlapping(note).sum(earlier => share(round, note, earlier, someone))
  prove every earlier in round.tune.notes {
    round.overlapping(note).has(earlier) or share(round, note, earlier, someone) == 0
  }
}

proof fn beats_times_weight(round: Round, note: Note, earlier: Note) {
  require is_in_one_bar(note), is_in_one_bar(earlier)
  claim weighted_beats(round, note, earlier)
    == shared_beats(note, earlier) * weight(round, note.writer, note.bar(), earlier.bar())

  prove every duet in all_duets() {
    beats_heard(round, duet, note, earlier)
      == if round.pairs_bars(duet, note.bar(), earlier.bar()) {
        shared_beats(note, earlier)
      } else {
        0
      }
  } by {
    overlaps_last_their_shared_beats(round, duet, note, earlier)
  }

  sum_scaled(
    all_duets(),
    shared_beats(note, earlier),
    duet => if round.pairs_bars(duet, note.bar(), earlier.bar()) {
      stake(duet, note.writer)
    } else {
      0
    },
    duet => stake(duet, note.writer) * beats_heard(round, duet, note, earlier),
  )
}

proof fn duets_add_up(round: Round, player: Voice, bar: Bar, other_bar: Bar) {
  claim round.duets(bar, other_bar).sum(duet => stake(duet, player))
    == all_duets()
      .sum(duet => if round.pairs_bars(duet, bar, other_bar) { stake(duet, player) } else { 0 })

  spec heard = all_duets().filter(duet => round.pairs_bars(duet, bar, other_bar))
  prove every duet: Duet { all_duets().count(each => each == duet) == 1 } by {
    each_duet_is_listed_once(duet)
  }

  prove every duet: Duet {
    heard.count(each => each == duet) == round.duets(bar, other_bar).count(each => each == duet)
  }

  prove is_permutation(round.duets(bar, other_bar), heard)
  permutation_sum(round.duets(bar, other_bar), heard, duet => stake(duet, player))
}
