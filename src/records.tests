import io
import system { FakeDisk }

with Fs, Disk, FileInfo, FileControl = FakeDisk.new()

fn write_run(records: [(Int, List<u8>)]) -> io.File {
  var writer = Writer(io.open_to_write("run"))
  for (key, value) in records { writer.add(key, value) }
  writer.finish()
}

fn read_run(file: io.File, position: Size = 0) -> List<(Int, List<u8>)> {
  var reader = Reader(file, position), records = List<(Int, List<u8>)>()
  while reader.key is some(key) {
    records.push((key, copy reader.value()))
    reader.advance()
  }

  records
}

test "a run reads back as it was written" (unsorted: List<(Int, List<u8>)>) {
  records = unsorted.sorted_by(record => record.0)
  expect read_run(write_run(records)) == records
}

test "a value may be larger than the buffer, or lie across its end" {
  size = each(buffer_size - 17, buffer_size - 16, buffer_size - 15, 3 * buffer_size)
  records = List.filled_by(3, key => (Int(key), List.filled(size, u8(key))))
  expect read_run(write_run(records)) == records
}

test "a file holds several runs" {
  var writer = Writer(io.open_to_write("run"))
  writer.add(9, "a")
  writer.end_run()
  second = writer.position()
  writer.add(1, "b")
  file = writer.finish()
  expect read_run(file) == [(9, copy "a".bytes)]
  expect read_run(file, second) == [(1, copy "b".bytes)]
}

test "the records with one key can be read again" {
  file = write_run([(1, copy "a".bytes), (1, copy "b".bytes), (2, copy "c".bytes)])
  var reader = Reader(file), seen = List<u8>()
  for _ in 0..2 {
    reader.seek(0)
    reader.each_with_key(1, value => seen.extend(value))
  }

  expect seen == "abab".bytes and reader.key == 2
}

test "any changed byte, and any cut, is noticed" {
  _ = write_run([(1, copy "one".bytes), (2, copy "two".bytes)])
  var contents = io.read("run")
  at = each(0..54)
  expect contents.size == 54
  if each(true, false) { contents[at] ^= 0x40 } else { contents.truncate(at) }
  io.save("run", contents)
  expect read_run(io.open("run")) fails Damaged { .. }
}

test "a record that was dropped is noticed" {
  _ = write_run([(1, copy "one".bytes), (2, copy "two".bytes)])
  io.save("run", io.read("run")[19..])
  expect read_run(io.open("run")) fails Damaged { .. }
}
