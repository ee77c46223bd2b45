fn parse_line(bytes: [u8]) -> Request {
  :command(command, arguments) = classify(bytes) else panic("the line has no command")
  parse(command, arguments)
}

// What's refused in a line, or "blank" or "unknown" if it has no command to parse.
fn verdict(bytes: [u8]) -> Text {
  match classify(bytes) {
    :blank => return "blank"
    :unknown => return "unknown"
    :command(command, arguments) => _ = parse(command, arguments) catch refusal {
      return refusal.reply()
    }
  }

  "OK"
}

test "a missing, extra or malformed argument is refused" {
  line = each(
    "LOCATE 1",
    "LOCATE 1 2 3",
    "NEAREST -1000000001 0",
    "NEAREST 99999999999999999999 0",
    "REGISTER",
    "ADDRESS é",
    "ADDRESS {"a".repeat(65)}",
    "DRAW",
    "DRAW a 0 0 1 0 1",
    "DRAW a 0 0 9 0 0 9 HOLE 1",
    "CUT a",
    "CUT a b 0 0",
    "CUT a b 0 0 1 1 2",
    "CUT a - 0 0 1 1",
    "MERGE a",
    "MERGE a b c",
    "BEND",
    "BEND 0 0 1 1 HOLE 2",
    "PAGE 0",
    "PAGE -1 5",
    "PAGE 0 -5",
    "ZONES a b",
    "SHAPE a DRAFT now",
    "BEGIN now",
    "OVERLOOK west east",
    "OVERLOOK - -",
    "OVERLOOK --",
    "OVERLOOK {"a".repeat(65)}",
    "COMMIT PREVIEW",
  )
  expect verdict(line) == "ERR syntax"
}

test "a name that isn't UTF-8 is a bad argument, and not another protocol" {
  expect verdict(concat(["ADDRESS a", [u8(0xff)]])) == "ERR syntax"
}

test "a command is unknown unless it's the whole of the first word" {
  line = each("PREVEIW", " DROPwest", "DRA west", "\u{1b}[ADROP west", "STATUS\u{0}", "ſTATUS")
  expect verdict(line) == "unknown"
}

test "a blank line or a bad argument isn't an unknown command" {
  expect verdict(each("", " \t\r\u{c}")) == "blank"
  expect verdict("\tsTaTuS now") == "ERR syntax"
}

test "a request may be at its limit, but not over it" {
  expect verdict("LOCATE -1000000000 1000000000") == "OK"
  expect verdict("ADDRESS {"a".repeat(64)}") == "OK"
  expect verdict("PAGE 0 10000") == "OK"
  expect verdict("PAGE 0 10001") == "ERR limit page_size 10000"
  expect verdict("REGISTER{" a 1 1".repeat(5_000)}") == "OK"
  expect verdict("REGISTER{" a 1 1".repeat(5_001)}") == "ERR limit batch_addresses 5000"
}

test "a DRAW with no corners has an empty outline" {
  expect parse_line("DRAW a") == editing(:draw("a", [], []))
  expect parse_line("draw a hole") == editing(:draw("a", [], [[]]))
}

test "an edit and its zone are told from a line just as the parser tells them" {
  gap = each(" ", "\t ", "\r", "\u{c}")
  (command, rest) = each(("DRAW", "0 0"), ("dRaW", ""), ("drop", ""), ("SHAPE", ""))
  line = "{gap}{command}{gap}West.1{gap}{rest}"
  is_edit = parse_line(line) is :in_session(:edit_draft(:draw("West.1", _, _) | :drop("West.1")))
  expect owed.for_refusing(classify(line)) == if is_edit { some(Debt.zone("West.1")) } else { none }
  expect classify(line) is :command(_, arguments) and first_name(arguments) == "West.1"
}

type Word =
  | register
  | draw
  | cut
  | merge
  | bend
  | page
  | commit
  | zones
  | nearest
  | hole
  | previewed

test "no line panics" (words: List<(Word, Int?)>, tail: List<u8>) {
  line =
    words.map(((word, number)) => if number is some(n) { "{n}" } else { "{word.name}" }).join(" ")
  _ = verdict(line)
  _ = verdict(concat([line, tail]))
}
