// Follows the bytes of a key such as Left, which come as ESC, [, any bytes from 20 to 3F and one
// from 40 to 7E. However long that is, all that's kept is which key it could still be.

// What has come so far. From `bracket` on, a case is named for the bytes after the [.
type Stage = idle | escaped | bracket | other

pub type Sequence { stage: Stage = :idle }

pub fn Sequence.new() -> Sequence { Sequence {} }

pub inline fn Sequence.is_started(self) -> Bool { @stage is not :idle }

// Whether a key starts a sequence or carries this one on, without ending it.
pub fn Sequence.takes(self, key: u8) -> Bool { next_stage(@stage, key) is not :idle }

pub fn Sequence.is_ended_by(self, key: u8) -> Bool {
  @stage is not :idle | :escaped and key is 0x40..=0x7e
}

// Moves on by a key. One that it doesn't take leaves no sequence.
pub fn Sequence.follow(edit self, key: u8) { @stage = next_stage(@stage, key) }

table next_stage(stage: Stage, key: u8) -> Stage {
  _                 | 0x1b        => :escaped
  :escaped          | '['         => :bracket
  :idle or :escaped | _           => :idle
  _                 | 0x20..=0x3f => :other
  _                 | _           => :idle
}
