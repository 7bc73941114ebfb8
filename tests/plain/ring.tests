// A first-in, first-out queue whose memory is allocated once.

pub type Ring<T: Plain> { slots: List<T>, head: Size, pub readonly size: Size }
  where head < slots.size and size <= slots.size

pub fn Ring.new(capacity: Size, blank: T) -> Ring<T> {
  require capacity > 0

  Ring { slots: List.filled(capacity, blank), head: 0, size: 0 }
}

pub fn Ring.room(self) -> Size { @slots.size - @size }

// Returns the slot that is `offset` places behind the oldest item's.
fn Ring.slot(self, offset: Size) -> Size {
  require offset <= @slots.size

  at = @head + offset
  if at < @slots.size { at } else { at - @slots.size }
}

pub fn Ring.push(edit self, item: T) {
  require @room() > 0

  @slots[@slot(@size)] = item
  @size += 1
}

pub fn Ring.extend(edit self, items: [T]) {
  require items.size <= @room()

  tail = @slot(@size)
  straight = min(items.size, @slots.size - tail)
  @slots[tail..tail + straight].copy_from(items[..straight])
  if straight < items.size { @slots[..items.size - straight].copy_from(items[straight..]) }
  @size += items.size
}

pub fn Ring.pop(edit self) -> T {
  require @size > 0

  item = @slots[@head]
  @discard(1)
  item
}

// Fills all of `into` with the oldest items, and removes them.
pub fn Ring.pop_into(edit self, edit into: [T]) {
  require into.size <= @size

  count = into.size
  straight = min(count, @slots.size - @head)
  into[..straight].copy_from(@slots[@head..@head + straight])
  if straight < count { into[straight..].copy_from(@slots[..count - straight]) }
  @discard(count)
}

pub fn Ring.clear(edit self) { @discard(@size) }

fn Ring.discard(edit self, count: Size) {
  require count <= @size

  // An empty ring starts over, so one that's drained promptly stays in a few cache lines.
  @head = if count == @size { 0 } else { @slot(count) }
  @size -= count
}

type Few = Int where 0 <= it <= 5
type Step = push | extend(Few) | pop | pop_into(Few) | clear

test "a ring agrees with a list" (steps: List<Step>) {
  var ring = Ring<Int>.new(5, 0), model = List<Int>(), next = 1
  for step in steps {
    match step {
      :push => if model.size < 5 {
        ring.push(next)
        model.push(next)
      }
      :extend(count) => if model.size + count <= 5 {
        items = List.filled_by(count, i => next + i)
        ring.extend(items)
        model.extend(items)
      }
      :pop => if model.size > 0 { expect ring.pop() == model.remove(0) }
      :pop_into(count) => if count <= model.size {
        var items = List.filled(count, 0)
        ring.pop_into(edit items)
        expect items == model[..count]
        model.remove_range(0, count)
      }
      :clear => {
        ring.clear()
        model.clear()
      }
    }

    next += 5
    expect ring.size == model.size and ring.room() == 5 - model.size
  }
}

test "a run of items wraps around the end, going in and coming out" {
  var ring = Ring<Int>.new(4, 0), items = [0; 4]
  ring.extend([1, 2, 3])
  ring.pop_into(edit items[..2])
  ring.extend([4, 5, 6])
  ring.pop_into(edit items)
  expect items == [3, 4, 5, 6]
}
