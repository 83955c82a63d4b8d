// Runs of records on disk, sorted by a number, that are written and read through a small buffer.
//
// A record is a checksum, the size of its value, its key and its value. The checksum also covers
// the record's offset, and a run ends with a mark, so a record that's lost, moved or damaged is
// noticed, and so is a file that was cut short.
import crc
import io

pub const buffer_size = 32 << 10

const head_size = 16

// Stands in place of a value's size in the mark that ends a run.
const end_mark: u32 = 0xffff_ffff

// A file doesn't hold the records that were written to it.
pub data Damaged { file: Text }

pub Damaged is Shown {
  fn text(self) -> LogLine { "{@file} is damaged" }
}

// A scratch file has this name for a moment, so a kill can leave it behind.
pub const scratch_name = "scratch"

// Returns an empty file with no name, so that nothing is left of it when the program ends.
pub fn scratch_file(folder: io.Folder) -> io.File {
  file = folder.create_new(scratch_name, none, mode: 0o600)
  folder.remove(scratch_name, durable: false)
  file
}

fn checksum(offset: Int, checked: [u8]) -> u32 { crc.crc32c(u32.wrap(offset), checked) }

// Writes runs to a file, one after another.
pub type Writer { file: io.File, written: Size = 0, buffer: List<u8> = [], last_key: Int? = none }

pub fn Writer.new(take file: io.File) -> Writer { Writer { file } }

// Returns the offset of the next record.
pub fn Writer.position(self) -> Size { @written + @buffer.size }

pub fn Writer.add(edit self, key: Int, value: [u8]) {
  require value.size < end_mark
  require (@last_key else key) <= key

  @put(u32(value.size), key, value)
  @last_key = key
  if @buffer.size >= buffer_size { @flush() }
}

pub fn Writer.end_run(edit self) {
  @put(end_mark, 0, [])
  @last_key = none
  @flush()
}

// Ends the last run, and gives the file back. It isn't synced.
pub fn Writer.finish(take self) -> io.File {
  @end_run()
  take @file
}

fn Writer.put(edit self, size: u32, key: Int, value: [u8]) {
  start = @buffer.size
  @buffer.put_le32(0)
  @buffer.put_le32(size)
  @buffer.put_le64(u64.wrap(key))
  @buffer.extend(value)
  sum = checksum(@written + start, @buffer[start + 4..])
  for index, byte in sum.le_bytes() { @buffer[start + index] = byte }
}

fn Writer.flush(edit self) {
  @file.write_at(@written, @buffer)
  @written += @buffer.size
  @buffer.clear()
}

// Stands at one record of a run. `key` is none at the run's end.
pub type Reader {
  file: read io.File,
  file_size: Size,
  pub readonly position: Size = 0,
  pub readonly key: Int? = none,
  value_size: Size = 0,
  buffer: List<u8> = [],
  buffer_position: Size = 0,
}

pub fn Reader.new(file: io.File, position: Size = 0) -> Reader {
  var reader = Reader { file, file_size: file.size() }
  reader.seek(position)
  reader
}

pub fn Reader.value(self) -> [u8] {
  start = @position - @buffer_position + head_size
  @buffer[start..start + @value_size]
}

pub fn Reader.damaged(self) -> Damaged { Damaged { file: @file.name } }

pub fn Reader.advance(edit self) {
  require @key is not none

  @seek(@position + head_size + @value_size)
}

// Moves to the first record of the run after this one.
pub fn Reader.next_run(edit self) {
  while @key is not none { @advance() }
  @seek(@position + head_size)
}

// Moves to the record at `position`. If that fails, the reader has to be moved before it's used.
pub fn Reader.seek(edit self, position: Size) {
  head = @load(position, head_size)
  size = @buffer.le32(head + 4) else panic("the head was loaded")
  value_size = if size == end_mark { 0 } else { Int(size) }

  start = @load(position, head_size + value_size)
  record = @buffer[start..start + head_size + value_size]
  if record.le32(0) != checksum(position, record[4..]) { fail @damaged() }

  key = Int.wrap(record.le64(8) else panic("the head was loaded"))
  @key = if size == end_mark { none } else { key }
  @position = position
  @value_size = value_size
}

// Makes sure that the buffer has these bytes of the file, and returns where they start in it.
fn Reader.load(edit self, position: Size, size: Size) -> Int {
  if position < @buffer_position or position + size > @buffer_position + @buffer.size {
    available = @file_size - position
    if size > available { fail @damaged() }
    wanted = min(max(size, buffer_size), available)
    @buffer = @file.read_exact(position, wanted) else fail @damaged()
    @buffer_position = position
  }

  position - @buffer_position
}

// Calls `visit` with each value from here on that has this key, and stops after the last of them.
pub fn Reader.each_with_key<E>(edit self, key: Int, visit: fn([u8]) fails E) {
  while @key == key {
    visit(@value())
    @advance()
  }
}
