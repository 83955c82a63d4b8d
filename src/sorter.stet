// Sorts any number of records by key, in a fixed amount of memory. Records with the same key keep
// the order in which they were added.
import io
import ./records

// A record that's waiting in memory, and where its value is among the waiting values.
type Slot { key: Int, start: Size, end: Size }

// The memory that a slot takes, with room for the sort's own copy of it.
const slot_cost = 48

pub type Sorter {
  scratch: read io.Folder,
  memory: Size,
  values: List<u8> = [],
  slots: List<Slot> = [],
  spilled: records.Writer,
  run_starts: List<Size> = [],
}

pub fn Sorter.new(scratch: io.Folder, memory: Size) -> Sorter {
  Sorter { scratch, memory, spilled: records.Writer(records.scratch_file(scratch)) }
}

pub fn Sorter.add(edit self, key: Int, value: [u8]) {
  start = @values.size
  @values.extend(value)
  @slots.push(Slot { key, start, end: @values.size })

  // A list may have twice the room that it uses.
  if @values.size + @slots.size * slot_cost >= @memory / 2 { @spill() }
}

fn Sorter.spill(edit self) {
  @slots.sort_by_int(slot => slot.key)
  @run_starts.push(@spilled.position())
  for slot in @slots { @spilled.add(slot.key, @values[slot.start..slot.end]) }
  @spilled.end_run()
  @slots.clear()
  @values.clear()
}

// Returns a file that starts with one run of all the records.
pub fn Sorter.finish(take self) -> io.File {
  @spill()
  @values = []
  @slots = []

  runs_per_merge = max(@memory / (2 * records.buffer_size), 2)
  var file = (take @spilled).finish(), starts = take @run_starts
  while starts.size > 1 {
    var merged = records.Writer(records.scratch_file(@scratch)), merged_starts = List<Size>()
    for some_starts in starts.chunks(runs_per_merge) {
      merged_starts.push(merged.position())
      merge(file, some_starts, edit merged)
    }

    file = merged.finish()
    starts = merged_starts
  }

  file
}

// Adds one run to `merged`, with the records of the runs that begin at `starts`.
fn merge(file: io.File, starts: [Size], edit merged: records.Writer) {
  var readers = List<records.Reader>()
  for start in starts { readers.push(records.Reader(file, start)) }

  // Each entry is a reader's key and its index, so the earlier run wins a tie.
  var heads = Heap<(Int, Int)>()
  for index, reader in readers {
    if reader.key is some(key) { heads.push((key, index), (a, b) => a < b) }
  }

  while heads.pop((a, b) => a < b) is some((key, index)) {
    edit reader = readers[index]
    reader.each_with_key(key, value => merged.add(key, value))
    if reader.key is some(next) { heads.push((next, index), (a, b) => a < b) }
  }

  merged.end_run()
}
