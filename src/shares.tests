import io
import system { FakeDisk }

with Fs, Disk, FileInfo, FileControl = FakeDisk.new()

fn writer(memory: Size) -> ShareWriter { ShareWriter(io.Folder.open_to_edit("."), memory) }

// The projects, of ten, whose bits are set.
fn projects_in(bits: Int) -> List<Int> {
  List.filled_by(10, project => Int(project)).filter(project => (bits >> project) & 1 == 1)
}

data File { holders: u8, size: u16 }

// Three projects are few enough that files often have the same holders.
fn size_by_definition(files: [File], installment: Int) -> Int {
  files.sum(file => if Int(file.holders) & installment & 0b111 != 0 { Int(file.size) } else { 0 })
}

test "each file is counted once, however little memory there is" (files: List<File>, memory: u8) {
  var out = writer(Int(memory) * 4)
  for inode, file in files {
    out.add(proof_only(inode), projects_in(Int(file.holders) & 0b111), Int(file.size))
  }

  shares = out.finish()

  for installment in 0..8 {
    tally = shares.tally(Set.of(projects_in(installment)), 3)
    expect tally.total == size_by_definition(files, installment)
    for project, extra in tally.extra {
      expect tally.total + extra == size_by_definition(files, installment | (1 << project))
    }
  }
}

test "few shares wait in memory, however many ways the files are shared" {
  var out = writer(4096), most_waiting = 0
  for holders in 1..1024 {
    out.add(proof_only(holders), projects_in(holders), 1)
    most_waiting = max(most_waiting, out.pending.size)
  }

  expect most_waiting <= 32
  expect out.finish().tally(Set.of([0]), 10).total == 512
}

test "files with the same holders take one record, even after memory has filled" {
  var out = writer(4096)
  for holders in 1..100 { out.add(proof_only(holders), projects_in(holders), 1) }
  before = out.out.position()
  for inode in 100..10_000 { out.add(proof_only(inode), [0, 1], 1) }
  expect out.out.position() - before < 4096
}
