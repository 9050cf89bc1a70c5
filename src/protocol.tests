import random

expect parse_report("WRITE 10 1 7") == :start(10, 1, :write, 7)
expect parse_report("  READ  0 0 0 ") == :start(0, 0, :read, 0)
expect parse_report("SAW 20 2 -") == :finish(20, 2, :saw(:blank))
expect parse_report("TICK 9223372036854775807") == :tick(Int.max_value())

test "a malformed report is refused" {
  line = each(
    "",
    "TICK",
    "TICK -1",
    "TICK +1",
    "TICK 1.5",
    "TICK 9223372036854775808",
    "tick 1",
    "END 5",
    "WRITE 1 2",
    "WRITE 1 2 3 4",
    "SAW 1 2",
    "SAW 1 2 é",
    "SAW 1 2 a\u{1b}b",
    "RUNS",
  )
  expect parse_report(line) fails :syntax
}

test "a value is a tag only if it's spelled exactly as one" {
  expect parse_value("ann:7") == :tag(OperationId { client: "ann", number: 7 })
  word =
    each("ann", "ann:", ":7", "ann:07", "ann:+7", "ann:7:7", "a/b:7", "ann:99999999999999999999")
  expect parse_value(word) == :garbage(word)
}

expect parse_value("x".repeat(256)) is :garbage(_)
expect parse_value("x".repeat(257)) fails :syntax

test "any line is parsed or refused" (line: List<u8>) {
  _ = parse_report(line) catch e { expect e is :syntax | :padded_number }
  _ = parse_command(line) catch e { expect e == :syntax }
}

// The client builds its tag from the very word that it sends as the write's number.
test "however a write's number is spelled, it's refused or its tag is recognized" (seed: u64) {
  var rng = random.new(seed)
  pieces = ["0", "0", "0", "1", "7", "922337203", "+", "-", "_", ".", "e", "x"]
  for _ in 0..50 {
    word = List.filled_by(rng.between(1, 4), _ => pieces[rng.below(pieces.size)]).join("")
    report = parse_report("WRITE 1 {word} 0") catch _ {
      expect word.to_int() is not some(plain) or plain < 0 or "{plain}" != word
      continue
    }

    :start(_, number, _, _) = report else panic("a WRITE is a start")
    expect parse_report("SAW 2 9 ann:{word}")
      == :finish(2, 9, :saw(:tag(OperationId { client: "ann", number })))
  }
}
