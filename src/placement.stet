// Which worker a record belongs to. Every node works this out for itself, and gets the same answer.
import fnv
import splitmix

pub const max_partitions = 4096
pub type PartitionCount = Int where 1 <= it <= max_partitions
pub type Workers = List<Text> where it.size > 0

// A click is placed by the display that it names, so the two are always in the same partition.
pub fn partition_of(display_id: Str, partitions: PartitionCount) -> Size {
  claim result < partitions

  Int(splitmix.mix(fnv.hash_64(display_id)) % u64(partitions))
}

// Rendezvous hashing, so a partition moves only if its owner leaves or a new worker outbids it.
pub fn owner_of(partition: Size, workers: Workers) -> Text {
  owner = workers.max_by(worker => (bid(worker, partition), worker[..]))
  owner else panic("there's at least one worker")
}

fn bid(worker: Str, partition: Size) -> u64 {
  splitmix.mix(fnv.hash_64(worker) ^ splitmix.mix(u64(partition)))
}

test "a new worker only takes partitions for itself, in whatever order it's listed" (
  partition: u8,
) {
  owner = owner_of(partition, ["ann", "bo", "cy"])
  expect owner == "cy" or owner == owner_of(partition, ["ann", "bo"])
  expect owner == owner_of(partition, ["cy", "bo", "ann"])
}

test "ids are spread over the partitions, and partitions over the workers" {
  partitions = List.filled_by(4000, number => partition_of("d{number}", 4))
  for partition in 0..4 {
    expect 900 < partitions.count(each => each == partition) < 1100
  }

  owners = List.filled_by(3000, partition => owner_of(partition, ["w1", "w2", "w3"]))
  for worker in ["w1", "w2", "w3"] { expect 900 < owners.count(each => each == worker) < 1100 }
}
