// The styles that a wall can be climbed in, and which of two ascents is the better.

// The best is first.
pub table Style | title: Str | is_clean: Bool {
  onsight       | "ONSIGHT"  | true
  redpoint      | "REDPOINT" | true
  dogged        | "DOGGED"   | false
  aided         | "AIDED"    | false
}

pub data Ascent { style: Style, moves: Size }

// Better style wins, and then fewer moves.
pub fn Ascent.beats(self, other: Ascent) -> Bool {
  if @style == other.style { @moves < other.moves } else { Int(@style) < Int(other.style) }
}

pub fn Ascent.summary(self) -> Text { "{@style.title} in {@moves}" }

test "better style wins, then fewer moves, and a tie doesn't" {
  best_first: List<Ascent> = [
    Ascent { style: :onsight, moves: 30 },
    Ascent { style: :onsight, moves: 31 },
    Ascent { style: :redpoint, moves: 20 },
    Ascent { style: :dogged, moves: 19 },
    Ascent { style: :aided, moves: 18 },
  ]

  (one, other) = (each(0..best_first.size), each(0..best_first.size))
  expect best_first[one].beats(best_first[other]) == (one < other)
}
