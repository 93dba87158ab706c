expect parse("  JOIN  Attic Ann ") == :join("attic", "Ann")
expect parse("join attic abcdefghijkl") == :join("attic", "abcdefghijkl")
expect parse("join attic abcdefghijklm") fails Refusal { .. }
expect parse("join attic a\u{1b}b") fails Refusal { .. }
expect parse("join attic") fails Refusal { .. }
expect parse(each("play e2", "E2")) == :act(:make(:play(Card { pitch: :e, length: 2 })))
expect parse(each("play", "play 2", "play e2 c1", "e5")) fails Refusal { .. }
expect parse("rejoin Attic 0A1B") == :rejoin("attic", "0a1b")
expect parse("try g4") == :act(:preview(Card { pitch: :g, length: 4 }))
expect parse(each("add", "add normal")) == :add(:normal)
expect parse("ADD Hard") == :add(:hard)
expect parse("remove BOT1") == :remove("bot1")

expect parse(each("remove", "remove bot1 bot2", "remove bot-1")) fails Refusal {
  reason: "No computer in this room has that name.",
}

expect parse(each("swap", " SWAP ", "Swap")) == :act(:swap)

expect parse(each("swap e2", "swap swap", "SWAP all five")) fails Refusal {
  reason: "A swap changes your whole hand, so type just swap.",
}

expect parse("leave now") fails Refusal { .. }

test "any line is a command or is refused" (line: Text) {
  _ = parse(line) catch refusal {
    expect not refusal.reason.is_empty()
    return
  }
}
