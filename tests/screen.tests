// A simulated screen, which shares no code with the package. Its rows never wrap.

import unicode

// Each cell holds a character and its accents. The right half of a wide character is empty.
pub data Screen {
  rows_above: Text = "",
  cells: List<Text> = [],
  column: Int = 0,
  // If there's a last column, the cursor stays in it when that's filled.
  last_column: Int? = none,
  // An escape sequence, such as one that sets a color, runs to the next character from @ to ~ and
  // isn't shown. A [ straight after the escape doesn't count.
  escape: Text = "",
}

pub fn Screen.show(edit self, text: Str) {
  for c in text.chars {
    match c {
      '\u{7}' => {}
      '\u{8}' => @column = max(@column - 1, 0)
      '\t' => @column = (@column / 8 + 1) * 8
      '\r' => @column = 0
      '\n' => {
        @rows_above.add("{@cells.join("").trim_end()}\n")
        @cells.clear()
      }
      '\u{1b}' => @escape = "{c}"
      _ if not @escape.is_empty() => {
        @escape.push_char(c)
        if c is '@'..='~' and @escape != "\u{1b}[" { @escape.clear() }
      }
      else => @put(c)
    }

    @cells.grow_to(max(@cells.size, @column + 2), " ")
  }
}

fn Screen.put(edit self, c: Char) {
  expect not c.is_unsafe_to_print()
  width = unicode.char_width(c)
  @cells.grow_to(max(@cells.size, @column + 2), " ")
  if width == 0 {
    base = if @cells[@column - 1].is_empty() { @column - 2 } else { @column - 1 }
    @cells[base].push_char(c)
  } else {
    @cells[@column] = "{c}"
    if width == 2 { @cells[@column + 1] = "" }
    @column += width
    if @last_column is some(last) { @column = min(@column, last) }
  }
}

// Returns the rows, with a | at the cursor and no spaces at their ends.
pub fn Screen.picture(self) -> Text {
  "{@rows_above}{@cells[..@column].join("")}|{@cells[@column..].join("").trim_end()}"
}
