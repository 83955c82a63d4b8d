// The shares that have yet to cross, kept on disk. They're read once for each project that joins an
// installment, so the files that have the same holders are added together first, as far as memory
// allows.
import bytes { Bytes }
import io
import ./records
import ./sizing { Amount, Share, Tally }

pub type Shares { file: io.File }

// Counts every share toward an installment of these projects.
pub fn Shares.tally(self, installment: Set<Int>, project_count: Size) -> Tally {
  var tally = Tally(installment, project_count), reader = records.Reader(@file)
  while reader.key is not none {
    (holders, size) = bytes.try_decode<(List<Int>, Int)>(reader.value()) else fail reader.damaged()
    tally.count(Share { size, holders: Set.of(holders) })
    reader.advance()
  }

  tally
}

pub type ShareWriter {
  out: records.Writer,
  memory: Size,
  pending: Map<List<Int>, Int> = Map(),
  pending_cost: Int = 0,
}

pub fn ShareWriter.new(scratch: io.Folder, memory: Size) -> ShareWriter {
  ShareWriter { out: records.Writer(records.scratch_file(scratch)), memory }
}

pub fn ShareWriter.add(edit self, holders: List<Int>, size: Amount) {
  if not @pending.has(holders) { @pending_cost += 160 + 8 * holders.size }
  @pending.get_or_insert(holders, 0) += size
  if @pending_cost >= @memory { @flush() }
}

fn ShareWriter.flush(edit self) {
  for holders, size in @pending { @out.add(0, bytes.encode((holders, size))) }
  @pending.clear()
  @pending_cost = 0
}

pub fn ShareWriter.finish(take self) -> Shares {
  @flush()
  Shares { file: (take @out).finish() }
}
