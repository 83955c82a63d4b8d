import bytes
import io
import system { FakeDisk, FileTime }
import ./identity { Stamp }
import ./records

with Fs, Disk, FileInfo, FileControl = FakeDisk.new()

type CopyNumber = Int where 0 <= it < 4
data Wish { made: CopyNumber, title: Title }

fn stamp(inode: Int) -> Stamp {
  time = FileTime.from_seconds(1)
  Stamp { kind: :file, inode, born: none, size: 1, modified: time, changed: time }
}

// Returns the position of the wish that each file is granted.
fn grant(files: [List<Wish>]) -> Map<Int, Int> {
  scratch = io.Folder.open_or_create("scratch")
  var out = records.Writer(records.scratch_file(scratch))
  for file, wishes in files {
    for at, Wish { made, title } in wishes {
      bid = Bid { source: stamp(file), made: stamp(made), path: "{at}", route: :by_name, title }
      out.add(file, bytes.encode(bid))
    }
  }

  settled = settle(out.finish(), scratch, 200)
  var reader = records.Reader(settled), granted = Map<Int, Int>()
  while reader.key is some(file) {
    won = bytes.try_decode<Bid>(reader.value()) else panic("it's a bid")
    expect not granted.has(file)
    granted[file] = won.path.to_int() else panic("it's a position")
    reader.advance()
  }

  granted
}

test "no copy goes to two files, and a file only misses one to as good a title" (
  files: List<List<Wish>>,
) {
  granted = grant(files)
  winners = granted.map((file, at) => files[file][at])
  expect Set.of(winners.map(wish => wish.made)).size == winners.size
  for file, wishes in files {
    for missed in wishes[..(granted.get(file) else wishes.size)] {
      expect winners.any(winner => winner.made == missed.made and winner.title >= missed.title)
    }
  }
}

test "an original that loses its first choice takes its copy back from a file with its name" {
  named = Title { is_original: false, has_name: true }
  original = Title { is_original: true, has_name: false }
  files: List<List<Wish>> = [
    [Wish { made: 0, title: named }],
    [Wish { made: 1, title: named }, Wish { made: 0, title: original }],
    [Wish { made: 1, title: original }],
  ]

  expect grant(files) == Map.of_pairs([(1, 1), (2, 0)])
}
