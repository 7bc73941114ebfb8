// A first-in, first-out queue whose memory is allocated once.

pub type Ring<T: Plain> { slots: List<T>, head: Size, pub readonly size: Size }
  where head < slots.size and size <= slots.size

pub fn Ring.new(capacity: Size, blank: T) -> Ring<T> {
  require capacity > 0

  Ring { slots: List.filled(capacity, blank), head: 0, size: 0 }
}

pub fn Ring.room(self) -> Size { @slots.size - @size }

// Returns the slot that is `offset` places behind the oldest item's.
fn Ring.slot(self, offset: Size) -> Size {
  require offset <= @slots.size

  at = @head + offset
  if at < @slots.size { at } else { at - @slots.size }
}

pub fn Ring.push(edit self, item: T) {
  require @room() > 0

  @slots[@slot(@size)] = item
  @size += 1
}

pub fn Ring.extend(edit self, items: [T]) {
  require items.size <= @room()

  tail = @slot(@size)
  straight = min(items.size, @slots.size - tail)
  @slots[tail..tail + straight].copy_from(items[..straight])
  if straight < items.size { @slots[..items.size - straight].copy_from(items[straight..]) }
  @size += items.size
}

pub fn Ring.pop(edit self) -> T {
  require @size > 0

  item = @slots[@head]
  @discard(1)
  item
}

// Fills all of `into` with the oldest items, and removes them.
pub fn Ring.pop_into(edit self, edit into: [T]) {
  require into.size <= @size

  count = into.size
  straight = min(count, @slots.size - @head)
  into[..straight].copy_from(@slots[@head..@head + straight])
  if straight < count { into[straight..].copy_from(@slots[..count - straight]) }
  @discard(count)
}

pub fn Ring.clear(edit self) { @discard(@size) }

fn Ring.discard(edit self, count: Size) {
  require count <= @size

  // An empty ring starts over, so one that's drained promptly stays in a few cache lines.
  @head = if count == @size { 0 } else { @slot(count) }
  @size -= count
}
