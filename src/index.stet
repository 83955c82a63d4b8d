// Finds the records with any key in a sorted run, from a bounded number of marks that are spread
// evenly through it.
import io
import ./records

type Mark { key: Int, position: Size }

pub type Index { file: io.File, marks: List<Mark> }

// A quarter of a megabyte of marks. More memory buys more of them, and so shorter searches.
const fewest_marks = 16 << 10
const memory_per_mark = 256

// Marks that were closer than this many bytes would save next to nothing.
const closest_spacing = 512

pub fn Index.new(take sorted: io.File, memory: Size) -> Index {
  spacing = sorted.size() / max(memory / memory_per_mark, fewest_marks)
  marks = place_marks(sorted, max(spacing, closest_spacing))
  Index { file: sorted, marks }
}

fn place_marks(sorted: io.File, spacing: Int) -> List<Mark> {
  var marks = List<Mark>(), reader = records.Reader(sorted), next = 0
  while reader.key is some(key) {
    if reader.position >= next {
      marks.push(Mark { key, position: reader.position })
      next = reader.position + spacing
    }

    reader.advance()
  }

  marks
}

// Calls `visit` with each value that has this key, in order.
pub fn Index.each_with_key<E>(self, key: Int, visit: fn([u8]) fails E) {
  marks_before = @marks.partition_point(mark => mark.key < key)
  start = @marks[..marks_before].last() else @marks.first() else return
  var reader = records.Reader(@file, start.position)
  while reader.key is some(passed) and passed < key { reader.advance() }
  reader.each_with_key(key, visit)
}

// Calls `visit` with every key and value, in order.
pub fn Index.each<E>(self, visit: fn(Int, [u8]) fails E) {
  var reader = records.Reader(@file)
  while reader.key is some(key) { reader.each_with_key(key, value => visit(key, value)) }
}

pub fn Index.damaged(self) -> records.Damaged { records.Damaged { file: @file.name } }
