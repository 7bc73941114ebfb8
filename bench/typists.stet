// Makes up a busy office's day, as a list of turns that the consoles take in no fixed order.

import random { Rng }

pub const console_count = 300

pub type Event =
  | key
  | paste         // The next `value` bytes of the round's pasted text arrive at once.
  | booking       // The job prompts for a booking.
  | raw_question  // The job asks for `value` raw bytes.
  | message       // The job writes in the middle of a booking.
  | search        // A search takes the foreground.

pub data Turn { console: u16, event: Event, value: u8 = 0 }

pub data Round { turns: List<Turn> = [], pasted: List<u8> = [] }

type Task = booking | raw_answer | search

// `meant` is a hash of all that the console's job should get to read.
type Typist {
  task: Task = :raw_answer,
  keys: List<u8> = [],
  at: Size = 0,
  message_at: Int = -1,
  meant: u64 = 0,
}

pub type Typists {
  all: List<Typist>,
  rng: Rng,
  pub readonly keystrokes: Int = 0,
  pub readonly pasted: Int = 0,
  pub readonly raw: Int = 0,
}

const delete: u8 = 0x7f
const erase_word: u8 = 0x17
const erase_line: u8 = 0x15
const interrupt: u8 = 0x03

const names: List<Text> = ["Zoë Müller", "José Núñez", "Françoise", "山田太郎", "さくら", "佐藤"]

pub fn hash(start: u64, bytes: [u8]) -> u64 {
  var sum = start
  for byte in bytes { sum = (sum ^ u64(byte)) *% 0x100_0000_01b3 }
  sum
}

pub fn Typists.new() -> Typists {
  Typists { all: List.filled_by(console_count, _ => Typist {}), rng: random.new(7) }
}

pub fn Typists.meant(self, console: Size) -> u64 { @all[console].meant }

// Replaces `round` with the next `size` turns or so.
pub fn Typists.plan(edit self, edit round: Round, size: Size) {
  round.turns.clear()
  round.pasted.clear()
  while round.turns.size < size {
    console = u16(@rng.below(console_count))
    if @all[console].keys_left() == 0 { @start_task(console, edit round) }
    @take_turn(console, edit round)
  }
}

// Replaces `round` with the turns that finish what everyone is typing, and get all of it read.
pub fn Typists.finish(edit self, edit round: Round) {
  round.turns.clear()
  for number, typist in @all {
    console = u16(number)
    for key in typist.keys[typist.at..] {
      round.turns.push(Turn { console, event: :key, value: key })
    }

    round.turns.push(Turn { console, event: :booking })
  }
}

fn Typist.keys_left(self) -> Int { @keys.size - @at }

fn Typists.start_task(edit self, console: u16, edit round: Round) {
  edit typist = @all[console]
  typist.keys.clear()
  typist.at = 0
  typist.message_at = -1
  if typist.task is :booking and @rng.below(50) == 0 {
    typist.task = :search
    add_letters(edit typist.keys, @rng.below(6), edit @rng)
    typist.keys.push(interrupt)
    round.turns.push(Turn { console, event: :search })
  } else if @rng.below(100) < 64 {
    // Answers are short, so it takes this many of them to make up a fifth of the keystrokes.
    typist.task = :raw_answer
    size = if @rng.below(3) == 0 { @rng.between(1, 3) } else { @rng.between(4, 40) }
    for _ in 0..size { typist.keys.push(u8(@rng.between('0', '?'))) }
    typist.meant = hash(typist.meant, typist.keys)
    round.turns.push(Turn { console, event: :raw_question, value: u8(size) })
  } else {
    typist.task = :booking
    typist.add_booking(edit @rng)
    round.turns.push(Turn { console, event: :booking })
  }
}

fn Typists.take_turn(edit self, console: u16, edit round: Round) {
  edit typist = @all[console]
  if 0 <= typist.message_at <= typist.at {
    typist.message_at = -1
    round.turns.push(Turn { console, event: :message })
  }

  var count = 1
  if @pasted * 10 < @keystrokes and (typist.task is :booking or typist.keys_left() >= 20) {
    // A paste can run on into the next bookings, which are then typed ahead of their prompts.
    count = if typist.task is :booking { @rng.between(20, 200) } else { typist.keys_left() }
    while typist.keys_left() < count { typist.add_booking(edit @rng) }
    round.pasted.extend(typist.keys[typist.at..typist.at + count])
    round.turns.push(Turn { console, event: :paste, value: u8(count) })
    @pasted += count
  } else {
    round.turns.push(Turn { console, event: :key, value: typist.keys[typist.at] })
  }

  typist.at += count
  @keystrokes += count
  if typist.task is :raw_answer { @raw += count }
}

fn add_letters(edit bytes: List<u8>, count: Size, edit rng: Rng) {
  for _ in 0..count { bytes.push(u8(rng.between('a', 'z'))) }
}

// Returns 30 to 120 bytes of words, in fields that are separated by two to four tabs.
fn booking_text(edit rng: Rng) -> List<u8> {
  size = rng.between(30, 120)
  fields = rng.between(3, 5)
  var text = List<u8>()
  text.reserve(size)
  if rng.below(10) == 0 { text.extend(names[rng.below(names.size)]) }
  name_size = text.size
  for field in 1..=fields {
    end = name_size + (size - name_size) * field / fields
    if field > 1 { text.push('\t') }
    while text.size < end {
      add_letters(edit text, min(rng.between(2, 9), end - text.size), edit rng)
      if text.size < end { text.push(' ') }
    }
  }

  text
}

// Adds the keys of a booking, with its mistakes and their corrections.
fn Typist.add_booking(edit self, edit rng: Rng) {
  text = booking_text(edit rng)
  @meant = hash(hash(@meant, text), "\n")
  if rng.below(20) == 0 { @message_at = @keys.size + rng.between(1, text.size) }
  if rng.below(30) == 0 {
    @keys.extend(text[..rng.between(1, text.size)])
    @keys.push(erase_line)
  }

  var wrong_word_from = if rng.below(5) == 0 { rng.below(text.size / 2) } else { text.size }
  for at, byte in text {
    @keys.push(byte)
    if at >= wrong_word_from and byte is ' ' | '\t' {
      add_letters(edit @keys, rng.between(2, 9), edit rng)
      @keys.push(erase_word)
      wrong_word_from = text.size
    }

    // The key that's erased is usually a stray letter, and sometimes the last one, typed again.
    if rng.below(13) == 0 {
      if byte < 0x80 and rng.below(4) == 0 {
        @keys.extend([delete, byte])
      } else {
        @keys.extend([u8(rng.between('a', 'z')), delete])
      }
    }
  }

  @keys.push('\r')
}
