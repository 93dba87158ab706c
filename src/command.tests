expect parse("  JOIN  Attic Ann ") == :join("attic", "Ann")
expect parse("join attic abcdefghijkl") == :join("attic", "abcdefghijkl")
expect parse("join attic abcdefghijklm") fails Refusal { .. }
expect parse("join attic a\u{1b}b") fails Refusal { .. }
expect parse("join attic") fails Refusal { .. }
expect parse("leave now") fails Refusal { .. }

test "any line is a command or is refused" (line: Text) {
  _ = parse(line) catch refusal {
    expect not refusal.reason.is_empty()
    return
  }
}
