// Follows the bytes of a key such as Left, which come as ESC, [, any bytes from 20 to 3F and one
// from 40 to 7E. However long that is, all that's kept is which key it could still be.

import ./keys { Motion }
import ./specs/sequences { command_of, extended }

pub type Command = move(Motion) | erase_ahead | recall | unknown

// What has come so far. Those after `bracket` are named for the bytes that have followed the [.
type Stage =
  | idle
  | escaped
  | bracket
  | one
  | one_semicolon
  | one_semicolon_five
  | three
  | four
  | other

pub type Sequence {
  stage: Stage = :idle,
  // The bytes that the stage stands for.
  pub readonly bytes: ProofOnly<List<u8>> = proof_only([]),
}
  claim @stage == stage_of(@bytes)

spec fn stage_of(bytes: [u8]) -> Stage {
  match bytes {
    [] => :idle
    [_] => :escaped
    [_, _] => :bracket
    [_, _, '1'] => :one
    [_, _, '1', ';'] => :one_semicolon
    [_, _, '1', ';', '5'] => :one_semicolon_five
    [_, _, '3'] => :three
    [_, _, '4'] => :four
    else => :other
  }
}

pub fn Sequence.new() -> Sequence {
  claim result.bytes.size == 0

  Sequence {}
}

pub fn Sequence.is_started(self) -> Bool {
  claim result == (@bytes.size > 0)

  @stage is not :idle
}

// Whether a key starts a sequence or carries this one on, without ending it.
pub fn Sequence.takes(self, key: u8) -> Bool {
  claim result == (extended(@bytes, key).size > 0)

  next_stage(@stage, key) is not :idle
}

// What the sequence asks for, if this key ends it.
pub fn Sequence.ended_by(self, key: u8) -> Command? {
  claim result == command_of(@bytes, key)

  command(@stage, key)
}

// Moves on by a key. One that it doesn't take leaves no sequence.
pub fn Sequence.follow(edit self, key: u8) {
  claim @bytes == extended(old @bytes, key)

  (@stage, @bytes) = (next_stage(@stage, key), proof_only(extended(@bytes, key)))
}

table next_stage(stage: Stage, key: u8) -> Stage {
  _                 | 0x1b        => :escaped
  :escaped          | '['         => :bracket
  :idle or :escaped | _           => :idle
  :bracket          | '1'         => :one
  :bracket          | '3'         => :three
  :bracket          | '4'         => :four
  :one              | ';'         => :one_semicolon
  :one_semicolon    | '5'         => :one_semicolon_five
  _                 | 0x20..=0x3f => :other
  _                 | _           => :idle
}

table command(stage: Stage, key: u8) -> Command? {
  :idle or :escaped   | _           => none
  :bracket            | 'D'         => :move(:left)
  :bracket            | 'C'         => :move(:right)
  :one_semicolon_five | 'D'         => :move(:word_left)
  :one_semicolon_five | 'C'         => :move(:word_right)
  :bracket            | 'H'         => :move(:home)
  :one                | '~'         => :move(:home)
  :bracket            | 'F'         => :move(:end)
  :four               | '~'         => :move(:end)
  :three              | '~'         => :erase_ahead
  :bracket            | 'A'         => :recall
  _                   | 0x40..=0x7e => :unknown
  _                   | _           => none
}
