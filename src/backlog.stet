// A list of messages that's cheap to copy, and to add to while its copies are still in use.
//
// A link shares its messages with the packets that are on their way. If they were one list, the
// next message would copy them all. So they're kept in parts, and it only copies the last of those.

// The last part is closed once it has this many.
pub const part_size = 64

type Part<T: Owned> = Frozen<List<T>>

pub type Backlog<T: Owned> {
  pub readonly size: Size,
  closed: List<Part<T>> = [],  // Each is larger than the next, and they double, so there are few.
  last: List<T>,               // This is only long if the backlog was made from a long list.
}
  claim @size == @items().size

spec fn joined<T: Owned>(parts: [Part<T>]) -> [T] { parts.flat_map(part => part.value) }

pub spec fn Backlog.items<T: Owned>(self) -> [T] { joined(@closed) + @last }

pub fn Backlog.of<T: Owned>(take items: List<T>) -> Backlog<T> {
  claim result.items() == old items

  Backlog { size: items.size, last: items }
}

pub fn Backlog.is_empty(self) -> Bool { @size == 0 }

pub fn Backlog.push<T: Copy + Owned>(edit self, take item: T) {
  claim @items() == (old self).items() + [old item]

  if @last.size >= part_size { close(edit @closed, replace(edit @last, [])) }
  @last.push(item)
  @size += 1
}

fn close<T: Copy + Owned>(edit parts: List<Part<T>>, take part: List<T>) {
  claim joined(parts) == joined(old parts) + old part

  while parts.last() is some(before) and before.size <= part.size {
    var merged = parts.remove(parts.size - 1).into_owned()
    merged.append(part)
    part = merged
  }

  parts.push(Frozen.of(part))
}

// Returns all but the first `count` items, and doesn't look at those.
pub fn Backlog.after<T: Copy + Owned>(self, count: Size) -> List<T> {
  require count <= @size
  claim result == @items()[count..]

  var rest = List<T>(), skip = count
  rest.reserve(@size - count)
  for at, part in @closed {
    invariant skip == max(count - joined(@closed[..at]).size, 0)

    skipped = min(skip, part.size)
    rest.extend(part[skipped..])
    skip -= skipped
  }

  rest.extend(@last[skip..])
  rest
}
