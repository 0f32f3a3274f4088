import ./words

test "an order reads back as it's shown" (letter: Letter, steps: List<Step>) {
  line = "send {letter.name} {words.steps(steps)}"
  if steps.size <= 8 {
    expect parse(line) == :send(letter, steps)
  } else {
    expect parse(line) fails Mistake { message: "An order has at most 8 steps." }
  }
}

test "cards are numbered from 1, and case and spacing don't matter" {
  expect parse("  Send B\tget 1  GIVE 12 fly Mars ") == :send(:b, [:get(0), :give(11), :fly(:mars)])
  expect parse(" ") is none
}

test "a malformed order is refused whole" {
  line = each(
    "send",
    "send a",
    "send d get 1",
    "send a get",
    "send a get 1 give",
    "send a get 0",
    "send a get -9223372036854775808",
    "send a get 9223372036854775807",
    "send a fly pluto",
    "send a stop get 1",
    "cancel",
  )
  expect parse(line) fails Mistake { .. }
}

test "no line makes the parser panic" (line: List<u8>) {
  _ = parse(line) catch _ { none }
}

test "a then is read as a send is, but can't say stop" {
  expect parse("Then B get 1 fly Mars") == :then(:b, [:get(0), :fly(:mars)])
  expect parse("then a stop") fails Mistake { message: steps_hint }

  rest =
    each("", "a", "d get 1", "d stop", "a get", "a get 0", "a fly pluto", "a{" get 1".repeat(9)}")
  expect mistake_in("then {rest}") == mistake_in("send {rest}")
}

fn mistake_in(line: Str) -> Text {
  _ = parse(line) catch mistake { return mistake.message }
  panic("the line is a mistake")
}
