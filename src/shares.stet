// The shares that have yet to cross, kept on disk. They're read once for each project that joins an
// installment, so the files that have the same holders are added together first, as far as memory
// allows.
import bytes { Bytes }
import io
import ./records
import ./sizing { Amount, Share, Tally, size_of }

// `files` has a share for each file that was added, and `written` those that went to the disk.
pub type Shares {
  file: io.File,
  pub readonly files: ProofOnly<List<Share>>,
  pub readonly written: ProofOnly<List<Share>>,
}
  claim every installment: Set<Int> {
    size_of(@written, installment) == size_of(@files, installment)
  }

// Counts every share toward an installment of these projects.
pub fn Shares.tally(self, installment: Set<Int>, project_count: Size) -> Tally {
  claim if succeeds {
    identical(result.installment, installment) and result.extra.size == project_count
  }

  var tally = Tally(installment, project_count), reader = records.Reader(@file)
  while reader.key is not none {
    (holders, size) = bytes.try_decode<(List<Int>, Int)>(reader.value()) else fail reader.damaged()
    tally.count(Share { size, holders })
    reader.advance()
  }

  tally
}

pub type ShareWriter {
  out: records.Writer,
  memory: Size,
  pending: Map<List<Int>, Amount> = Map(),
  pending_cost: Int = 0,
  pub readonly inodes: ProofOnly<List<Int>> = proof_only([]),
  pub readonly files: ProofOnly<List<Share>> = proof_only([]),
  written: ProofOnly<List<Share>> = proof_only([]),
}
  // Each file's bytes are either written or pending, and never both.
  claim every installment: Set<Int> {
    size_of(@written, installment) + size_of(as_shares(@pending), installment)
      == size_of(@files, installment)
  }

spec fn as_shares(pending: Map<List<Int>, Amount>) -> [Share] {
  pending.entry_list().map(entry => Share { size: entry.value, holders: entry.key })
}

pub fn ShareWriter.new(scratch: io.Folder, memory: Size) -> ShareWriter {
  claim if succeeds { result.inodes == [] and result.files == [] }

  ShareWriter { out: records.Writer(records.scratch_file(scratch)), memory }
}

pub fn ShareWriter.add(edit self, inode: ProofOnly<Int>, holders: List<Int>, size: Amount) {
  // No file is added twice.
  proved require not @inodes.has(inode)
  claim @inodes == old @inodes + [inode]
  claim identical(@files, old @files + [Share { size, holders }])

  if not @pending.has(holders) { @pending_cost += 160 + 8 * holders.size }
  @pending.get_or_insert(holders, 0) += size
  @inodes = proof_only(@inodes + [inode])
  @files = proof_only(@files + [Share { size, holders }])
  if @pending_cost >= @memory { @flush() }
}

fn ShareWriter.flush(edit self) {
  claim if succeeds {
    @pending.is_empty() and records.Writer.add.calls.size == old @pending.size
  }

  claim before records.Writer.add(_, _, record) {
    any holders, size in old @pending { record == bytes.encode((holders, Int(size))) }
  }

  for holders, size in @pending { @out.add(0, bytes.encode((holders, Int(size)))) }
  @written = proof_only(@written + as_shares(@pending))
  @pending.clear()
  @pending_cost = 0
}

pub fn ShareWriter.finish(take self) -> Shares {
  claim if succeeds { identical(result.files, old @files) }

  @flush()
  Shares { file: (take @out).finish(), files: @files, written: @written }
}
