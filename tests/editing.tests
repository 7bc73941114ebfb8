import taxitty { Sizes }
import ./desk { Desk }

// Returns the text that survives, after checking that it looks as though it was typed cleanly.
fn edited(keys: [u8]) -> Text {
  var messy = Desk(), clean = Desk()
  messy.enter(keys)
  clean.enter(messy.tty.half_typed())
  expect messy.picture() == clean.picture()
  messy.tty.half_typed().utf8_lossy()
}

// 7f and 8 erase a character, 17 a word and 15 the line.
test edited {
  "cabs\u{7f}"                   => "cab"
  "cabs\u{8}\u{8}r"              => "car"
  "\u{7f}\u{17}\u{15}a"          => "a"
  "12 High St\u{17}Rd"           => "12 High Rd"
  "12\tSt-Ives \t \u{17}"        => "12\t"
  "  \u{17}"                     => ""
  "12\tHigh\u{1} St\u{15}9"      => "9"
  "a\u{1d}\u{7f}"                => "a"
  "a\u{1b}\u{7f}"                => ""
  "abc\t\t\u{7f}\u{7f}\u{7f}\tx" => "ab\tx"
}

test "erasing a tab backs up the columns that it took" {
  before = each(0..=17)
  var desk = Desk()
  desk.enter("{"x".repeat(before)}\t")
  _ = desk.flush()
  desk.enter("\u{7f}")
  expect desk.flush() == "\u{8} \u{8}".repeat(8 - before % 8)
}

test "erasing never reaches what has been passed on" {
  var desk = Desk()
  desk.enter("one\ntwo\u{4}\u{7f}\u{17}\u{15}")
  expect desk.picture() == "one\ntwo|"
  expect desk.read() == "one\n"
  expect desk.read() == "two"
}

test "a full line of tabs can be erased, once the screen has caught up" {
  var desk = Desk()
  desk.enter("\t".repeat(Sizes {}.line))
  for _ in 0..200 { desk.enter("\u{7f}\t") }
  expect desk.press(0x15) == :full(:output)
  expect desk.tty.half_typed().size == Sizes {}.line
  _ = desk.flush()
  desk.enter("\u{15}")
  expect desk.picture() == "|"
}

// 301 is an accent, which is drawn on the character before it.
test edited {
  "Zoë\u{7f}e"              => "Zoe"
  "Zoe\u{301}\u{301}\u{7f}" => "Zo"
  "東京\u{7f}\t🚕\u{7f}"    => "東\t"
  "to Müller\u{17}"         => "to "
  "a \u{301}b\u{17}"        => "a \u{301}"
  "\t\u{301}\u{7f}"         => ""
  "\u{301}\u{301}\u{7f}"    => ""
}

test "a character that's interrupted by a mistake can be completed" {
  expect edited([0xe2, 0x82, 'x', 0x7f, 0xac]) == "€"
}

test "a stray byte is erased by itself" { expect edited([0xc3, 0xa9, 0xa9, 0x7f]) == "é" }
