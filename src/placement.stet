// Which worker a record belongs to. Every node works this out for itself, and gets the same answer.
import fnv
import splitmix

pub const max_partitions = 4096
pub type PartitionCount = Int where 1 <= it <= max_partitions
pub type Workers = List<Text> where it.size > 0

// A click is placed by the display that it names, so the two are always in the same partition.
pub fn partition_of(display_id: Str, partitions: PartitionCount) -> Size {
  claim result < partitions

  Int(splitmix.mix(fnv.hash_64(display_id)) % u64(partitions))
}

// Rendezvous hashing, so a partition moves only if its owner leaves or a new worker outbids it.
pub fn owner_of(partition: Size, workers: Workers) -> Text {
  owner = workers.max_by(worker => (bid(worker, partition), worker[..]))
  owner else panic("there's at least one worker")
}

fn bid(worker: Str, partition: Size) -> u64 {
  splitmix.mix(fnv.hash_64(worker) ^ splitmix.mix(u64(partition)))
}

test "a new worker only takes partitions for itself, in whatever order it's listed" (
  partition: u8,
) {
  owner = owner_of(partition, ["ann", "bo", "cy"])
  expect owner == "cy" or owner == owner_of(partition, ["ann", "bo"])
  expect owner == owner_of(partition, ["cy", "bo", "ann"])
}
