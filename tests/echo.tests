import taxitty { Sizes }
import ./desk { Desk }

fn picture_after(keys: [u8]) -> Text {
  var desk = Desk()
  desk.enter(keys)
  desk.picture()
}

test picture_after {
  "cab 7"                 => "cab 7|"
  "cab\r7"                => "cab\n7|"
  "cab\t7\t"              => "cab     7       |"
  "\u{1d}[2J\u{0}"        => "^][2J^@|"
  "\u{1b}[2J\u{0}"        => "^@|"
  "cab\u{4}\t7"           => "cab     7|"
  "東京\té"               => "東京    é|"
  "\u{301}e\u{301}"       => "?e\u{301}|"
  "\u{9b}\u{202e}"        => "??|"
  [0xff, 0xe2, 0x82]      => "?|"
  [0xff, 0xe2, 0x82, 'x'] => "???x|"
  [0xe0, 0x80]            => "??|"
}

test "a key that doesn't fit rings the bell, and isn't shown" {
  var desk = Desk(Sizes { line: 2, input: 8 })
  desk.enter("ab")
  expect desk.press('c') == :full(:line)
  expect desk.flush() == "ab\u{7}"
}

test "a key is refused whole while the screen is behind, and accepted once it has caught up" {
  var desk = Desk(Sizes { line: 1, input: 1000 }), lines = 0
  while desk.press('\n') == :accepted { lines += 1 }
  expect desk.press('a') == :full(:output)
  expect desk.flush() == "\r\n".repeat(lines)
  desk.enter("a")
  expect desk.tty.half_typed() == "a"
}
