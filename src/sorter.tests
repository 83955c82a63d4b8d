import io
import system { FakeDisk }
import ./records

with Fs, Disk, FileInfo, FileControl = FakeDisk.new()

// Returns each key with its index in `keys`, in the order that a Sorter puts them.
fn sort_on_disk(keys: [Int], memory: Size) -> List<(Int, Int)> {
  scratch = io.Folder.open_or_create("scratch")
  var sorter = Sorter(scratch, memory)
  for index, key in keys { sorter.add(key, "{index}") }
  file = sorter.finish()
  expect scratch.list_names().is_empty()

  var reader = records.Reader(file), sorted = List<(Int, Int)>()
  while reader.key is some(key) {
    sorted.push((key, reader.value().to_int() else panic("an index was added")))
    reader.advance()
  }

  sorted
}

fn sort_in_memory(keys: [Int]) -> List<(Int, Int)> {
  List.filled_by(keys.size, index => (keys[index], Int(index))).sorted()
}

test "it matches a stable sort, however little memory there is" (keys: List<Int>, memory: u8) {
  expect sort_on_disk(keys, Int(memory) * 4) == sort_in_memory(keys)
}

test "it merges many runs at once, and ties keep their order" {
  keys = List.filled_by(9000, index => index * 7919 % 101)
  expect sort_on_disk(keys, each(8 << 10, 256 << 10)) == sort_in_memory(keys)
}
