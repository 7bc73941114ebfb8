type Few = Int where 0 <= it <= 5
type Step = push | extend(Few) | pop | pop_into(Few) | clear

test "a ring agrees with a list" (steps: List<Step>) {
  var ring = Ring<Int>.new(5, 0), model = List<Int>(), next = 1
  for step in steps {
    match step {
      :push => if model.size < 5 {
        ring.push(next)
        model.push(next)
      }
      :extend(count) => if model.size + count <= 5 {
        items = List.filled_by(count, i => next + i)
        ring.extend(items)
        model.extend(items)
      }
      :pop => if model.size > 0 { expect ring.pop() == model.remove(0) }
      :pop_into(count) => if count <= model.size {
        var items = List.filled(count, 0)
        ring.pop_into(edit items)
        expect items == model[..count]
        model.remove_range(0, count)
      }
      :clear => {
        ring.clear()
        model.clear()
      }
    }

    next += 5
    expect ring.size == model.size and ring.room() == 5 - model.size
  }
}

test "a run of items wraps around the end, going in and coming out" {
  var ring = Ring<Int>.new(4, 0), items = [0; 4]
  ring.extend([1, 2, 3])
  ring.pop_into(edit items[..2])
  ring.extend([4, 5, 6])
  ring.pop_into(edit items)
  expect items == [3, 4, 5, 6]
}
