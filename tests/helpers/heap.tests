// A test under these limits doesn't rely on what a table reports of itself. It fails if its work
// ever holds more of the heap.

import tasks

// This is for all that isn't a table's entries: 4 KB for the task itself, and then the factors, a
// radix and copies of the arguments.
const overhead = 8 << 10

pub fn heap_limits(table_bytes: Int) -> tasks.Limits {
  tasks.Limits { memory: table_bytes + overhead }
}
