import sim

type Step = push(count: u8) | drop_first(count: u8) | share

test "a backlog and each of its copies agree with a plain list" (steps: List<Step>, skip: u8) {
  var backlog = Backlog.of(List<Int>()), model = List<Int>(), next = 0
  var copies = List<(Backlog<Int>, List<Int>)>()
  for step in steps + [:share] {
    match step {
      :push(count) => for _ in 0..count {
        backlog.push(next)
        model.push(next)
        next += 1
      }
      :drop_first(count) => if count <= model.size {
        backlog = Backlog.of(backlog.after(count))
        model.remove_range(0, count)
      }
      :share => copies.push((backlog, model))
    }
  }

  for (shared, items) in copies {
    expect shared.size == items.size
    for count in [0, min(skip, items.size), items.size / 2, items.size] {
      expect shared.after(count) == items[count..]
    }
  }
}

test "adding to a backlog is cheap, even if there's always a copy of it" {
  count = 20_000
  var backlog = Backlog.of(List<Int>()), copies = List<Backlog<Int>>()
  used = sim.bytes_allocated(
    () => for number in 0..count {
      copies = [copy backlog]
      backlog.push(number)
    }
  )

  expect used < 2000 * count and backlog.closed.size < 10
}
