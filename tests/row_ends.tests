// Characters of several bytes, in a line that nearly fills its row.

import random { Rng }
import taxitty { Raw, Sizes }
import ./desk { Desk, booking, home, left, search, up }
import ./screen { Screen }

const tanaka = "14:30 Mrs Tanaka, two bags, from the Grand Hotel to the airport, gate 128"

test "a booking that just fills its row is whole, typed or brought back" {
  is_batched = each(false, true)
  line = tanaka + each("東", "xé", "x€", "🚕")
  var desk = Desk()
  desk.screen.last_column = 79
  desk.write("cab> ")
  _ = desk.shows_after("{line}\r", is_batched)
  desk.write("cab> ")
  expect desk.shows_after(up, is_batched).replace("|", "") == "cab> {line}\ncab> {line}"
}

test "bytes that turn out not to make a character are each shown as a ?" {
  is_batched = each(false, true)
  var desk = Desk(), buffer = [u8(0); 64]
  expect desk.shows_after(['a', 0xe6, 0x9d, 'b'], is_batched) == "a??b|"
  expect desk.shows_after([0xe6, '\r'], is_batched) == "a??b?\n|"
  expect desk.tty.read(booking, edit buffer, desk.now) == :bytes(6)
  expect buffer[..6] == [0x61, 0xe6, 0x9d, 0x62, 0xe6, 0x0a]
  expect desk.shows_after(['a', 0xe6, 0x9d, 0x7f], is_batched) == "a??b?\na?|"
}

const characters: List<Text> = ["a", "\t", "é", "€", "東", "🚕", "𝄞", "e\u{301}", "7\u{20e3}"]

fn any_text(edit rng: Rng) -> Text {
  List.filled_by(rng.between(1, 6), _ => characters[rng.below(characters.size)]).join("")
}

// Returns a screen with `spare` more columns than a row needs, and how the row looks when it's sent
// straight to that.
fn screen_for(row: Str, spare: Size) -> (Screen, Text) {
  var endless = Screen {}
  endless.show(row)
  screen = Screen { last_column: endless.column - 1 + spare }
  var straight = copy screen
  straight.show(row)
  (screen, row_of(straight.picture()))
}

fn row_of(picture: Str) -> Text { picture.replace("|", "").trim_end() }

test "any line that fits its row looks as it does when it's sent straight there" (seed: u64) {
  var rng = random.new(seed), desk = Desk()
  (line, is_batched) = (any_text(edit rng), rng.chance(0.5))
  (screen, row) = screen_for("booking>{line}", spare: rng.below(3))
  desk.screen = screen

  // It's typed, brought back, and then moved.
  desk.write("booking>")
  _ = desk.shows_after("{line}\r", is_batched)
  desk.write("booking>")
  _ = desk.shows_after("{up}\r{line}", is_batched)
  desk.write("booking>")
  expect row_of(desk.picture()) == "{row}\n{row}\n{row}"
}

test "so does one that stops short of the last column, wherever text and writes come" (seed: u64) {
  var rng = random.new(seed), desk = Desk()
  (front, back) = (any_text(edit rng), any_text(edit rng))
  (screen, row) = screen_for("cab> {front}{back}", spare: 1 + rng.below(2))
  desk.screen = screen
  desk.write("cab> ")
  for key in "{back}{home}{front}".bytes {
    _ = desk.shows_after([key], is_batched: rng.chance(0.5))
    if rng.chance(0.2) { desk.write("\u{1b}[32m") }
  }

  expect row_of(desk.picture()) == row
}

// Types two bytes of 東 inside a line, and then some other keys.
fn after_two_bytes(keys: [u8]) -> Text {
  var desk = Desk()
  _ = desk.type_in(concat(["abc\tz{left.repeat(4)}", [0xe6, 0x9d], keys]), is_batched: false)
  desk.picture()
}

test after_two_bytes {
  []       => "a|bc     z"
  [0xb1]   => "a東|bc   z"
  [0xe6]   => "a??|bc   z"
  "x"      => "a??x|bc  z"
  "\u{1b}" => "a??|bc   z"
  "\u{7f}" => "a?|bc    z"
  "\r"     => "a??bc   z\n|"
  "\u{3}"  => "a??bc   z^C\n|"
}

test "a change to raw mode shows the bytes that had arrived, and a handover never does" {
  var desk = Desk()
  _ = desk.shows_after(['a', 0xe6, 0x9d], is_batched: false)
  if each(false, true) {
    desk.tty.set_mode(:raw(Raw {}))
    expect desk.flush() == "??"
  } else {
    desk.hand_on(search)
    expect desk.flush() == "\u{8} \u{8}"
  }
}

test "a collected output has room for any key after half a character, in the widest line" {
  var desk = Desk()
  desk.enter("\t".repeat(Sizes {}.line - 8))
  _ = desk.type_in(concat([each("", home), [0xf0, 0x9f, 0x9a]]), is_batched: true)
  expect desk.press(each(0x95, 0xf0, 0x1b, 0x7f, 0x15, '\t', '\r')) == :accepted
}
