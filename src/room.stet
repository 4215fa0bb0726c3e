// Tells when to shrink some hash tables.
//
// A table keeps its size when entries are removed, and so does each copy of it. A node takes
// snapshots more often the less that it holds, so an emptied backlog would slow down every one.

// Tables this small aren't worth shrinking.
const spare_entries = 32

// How many entries the tables may have grown to fit.
pub type Room { entries: Int = 0 }

pub fn Room.new() -> Room { Room {} }

pub fn Room.add_entry(edit self) { @entries += 1 }

// Returns true if the caller should now shrink the tables to the entries that they hold. Most of
// them have been removed by then, which pays for the work.
pub fn Room.reclaim(edit self, held: Int) -> Bool {
  if @entries <= 4 * held + spare_entries { return false }
  @entries = held
  true
}
