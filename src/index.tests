import io
import system { FakeDisk }
import ./records

with Fs, Disk, FileInfo, FileControl = FakeDisk.new()

// The values are so large that one key's often lie on both sides of a mark.
test "an index finds what a filter does" (entries: List<(u8, u8)>) {
  sorted = entries
    .map(((key, fill)) => (Int(key) % 5 * 2 - 4, List.filled(Int(fill) % 4 * 150, fill)))
    .sorted_by(entry => entry.0)
  var out = records.Writer(io.create_new("sorted", none))
  for (key, value) in sorted { out.add(key, value) }

  index = Index(out.finish(), 0)
  for key in reverse -5..6 {
    var found = List<List<u8>>()
    index.each_with_key(key, value => found.push(value))
    expect found == sorted.filter(entry => entry.0 == key).map(entry => entry.1)
  }
}
