// The short codes that a surveyor types with each shot, such as "W1 ST" or "FIND coin".

pub table Kind | letter: Str | title: Str {
  wall         | "W"         | "wall"
  pit          | "P"         | "pit"
  trench       | "T"         | "trench edge"
}

// Names an outline, as W1 does.
pub data Label { kind: Kind, number: Int }

pub fn Label.text(self) -> Text { "{@kind.letter}{@number}" }

pub type Action = start | extend | close | end | cancel

// A spot is a point that's meant to stand alone.
pub type Code = outline(Label, Action) | spot | unknown

pub fn parse(text: Str) -> Code {
  upper = text.upper_ascii()
  match upper.words().list() {
    ["FIND" | "LEVEL" | "SAMPLE", ..] => :spot
    [label] => outline_code(label, :extend)
    [label, "ST"] => outline_code(label, :start)
    [label, "CL"] => outline_code(label, :close)
    [label, "EN"] => outline_code(label, :end)
    [label, "X"] => outline_code(label, :cancel)
    else => :unknown
  }
}

fn outline_code(word: Str, action: Action) -> Code {
  for kind in Kind.all {
    if word.strip_prefix(kind.letter)?.parse_digits(10) is some(number) {
      return :outline(Label { kind, number }, action)
    }
  }

  :unknown
}

test "outline codes are read in either case, and with leading zeros" {
  expect parse("W1 ST") == :outline(Label { kind: :wall, number: 1 }, :start)
  expect parse("p012") == :outline(Label { kind: :pit, number: 12 }, :extend)
  expect parse("T3  cl") == :outline(Label { kind: :trench, number: 3 }, :close)
  expect parse("w01 en") == :outline(Label { kind: :wall, number: 1 }, :end)
  expect parse("W1 X") == :outline(Label { kind: :wall, number: 1 }, :cancel)
}

test "a spot may have a note" {
  expect parse(each("LEVEL", "find coin", "SAMPLE W1 X")) == :spot
}

test "a slip of the finger isn't guessed at" {
  expect parse(each("", "W", "W1 C", "W1CL", "W1 END", "W-1", "Q1", "W1 ST P1", "FINDS"))
    == :unknown
}
