// Characters of several bytes, in a line that nearly fills its row.

import random { Rng }
import ./desk { Desk, home, up }
import ./screen { Screen }

const tanaka = "14:30 Mrs Tanaka, two bags, from the Grand Hotel to the airport, gate 128"

test "a booking that just fills its row is whole, typed or brought back" {
  is_batched = each(false, true)
  line = tanaka + each("東", "xé", "x€", "🚕")
  var desk = Desk()
  desk.screen.last_column = 79
  desk.write("cab> ")
  _ = desk.shows_after("{line}\r", is_batched)
  desk.write("cab> ")
  expect desk.shows_after(up, is_batched).replace("|", "") == "cab> {line}\ncab> {line}"
}

const characters: List<Text> = ["a", "\t", "é", "€", "東", "🚕", "𝄞", "e\u{301}", "7\u{20e3}"]

fn any_text(edit rng: Rng) -> Text {
  List.filled_by(rng.between(1, 6), _ => characters[rng.below(characters.size)]).join("")
}

// Returns a screen with `spare` more columns than a row needs, and how the row looks when it's sent
// straight to that.
fn screen_for(row: Str, spare: Size) -> (Screen, Text) {
  var endless = Screen {}
  endless.show(row)
  screen = Screen { last_column: endless.column - 1 + spare }
  var straight = copy screen
  straight.show(row)
  (screen, row_of(straight.picture()))
}

fn row_of(picture: Str) -> Text { picture.replace("|", "").trim_end() }

test "any line that fits its row looks as it does when it's sent straight there" (seed: u64) {
  var rng = random.new(seed), desk = Desk()
  (line, is_batched) = (any_text(edit rng), rng.chance(0.5))
  (screen, row) = screen_for("booking>{line}", spare: rng.below(3))
  desk.screen = screen

  // It's typed, brought back, and then moved.
  desk.write("booking>")
  _ = desk.shows_after("{line}\r", is_batched)
  desk.write("booking>")
  _ = desk.shows_after("{up}\r{line}", is_batched)
  desk.write("booking>")
  expect row_of(desk.picture()) == "{row}\n{row}\n{row}"
}

test "so does one that stops short of the last column, wherever text and writes come" (seed: u64) {
  var rng = random.new(seed), desk = Desk()
  (front, back) = (any_text(edit rng), any_text(edit rng))
  (screen, row) = screen_for("cab> {front}{back}", spare: 1 + rng.below(2))
  desk.screen = screen
  desk.write("cab> ")
  for key in "{back}{home}{front}".bytes {
    _ = desk.shows_after([key], is_batched: rng.chance(0.5))
    if rng.chance(0.2) { desk.write("\u{1b}[32m") }
  }

  expect row_of(desk.picture()) == row
}
