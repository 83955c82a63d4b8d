// Finds the records with any key in a sorted run, from a bounded number of marks that are spread
// evenly through it.
import crc
import io
import ./records

type Mark { key: Int, position: Size }

pub type Marks { marks: List<Mark> }

pub type Index { file: io.File, marks: Marks }

// A quarter of a megabyte of marks. More memory buys more of them, and so shorter searches.
const fewest_marks = 16 << 10
const memory_per_mark = 256

// Marks that were closer than this many bytes would save next to nothing.
const closest_spacing = 512

// A key for records that are looked up by a path. Other paths may have the same one.
pub fn path_key(path: Str) -> Int { crc.crc32c(0, path) }

pub fn Index.new(take sorted: io.File, memory: Size) -> Index {
  marks = Marks.of(sorted, 0, memory)
  Index { file: sorted, marks }
}

// Marks the run that begins at `start`.
pub fn Marks.of(file: io.File, start: Size, memory: Size) -> Marks {
  spacing = max(file.size() / max(memory / memory_per_mark, fewest_marks), closest_spacing)
  var marks = List<Mark>(), reader = records.Reader(file, start), next = 0
  while reader.key is some(key) {
    if reader.position >= next {
      marks.push(Mark { key, position: reader.position })
      next = reader.position + spacing
    }

    reader.advance()
  }

  Marks { marks }
}

// Returns a reader that stands at the first record with this key, if the marked run has one.
pub fn Marks.find(self, file: io.File, key: Int) -> records.Reader? {
  from file

  marks_before = @marks.partition_point(mark => mark.key < key)
  start = try (@marks[..marks_before].last() else @marks.first())
  var reader = records.Reader(file, start.position)
  while reader.key is some(passed) and passed < key { reader.advance() }
  if reader.key == key { reader } else { none }
}

// Calls `visit` with each value that has this key, in order.
pub fn Index.each_with_key<E>(self, key: Int, visit: fn([u8]) fails E) {
  var reader = @marks.find(@file, key) else return
  reader.each_with_key(key, visit)
}

// Calls `visit` with every key and value, in order.
pub fn Index.each<E>(self, visit: fn(Int, [u8]) fails E) {
  var reader = records.Reader(@file)
  while reader.key is some(key) { reader.each_with_key(key, value => visit(key, value)) }
}

pub fn Index.damaged(self) -> records.Damaged { records.Damaged { file: @file.name } }
