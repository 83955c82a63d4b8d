import bytes
import io
import system { FakeDisk, FileTime }
import ./identity { Crossing, Stamp, Version }

with Fs, Disk, FileInfo, FileControl = FakeDisk.new()

fn header(night: Int) -> Header {
  Header { store: StoreId { inode: 2, born: none }, projects: ["project {night}"] }
}

fn crossing(inode: Int, night: Int) -> Crossing {
  time = FileTime.from_seconds(night / 2)  // Some nights keep the version.
  stamp = Stamp { kind: :file, inode, born: night, size: 1, modified: time, changed: time }
  Crossing { source: stamp, destination: stamp, is_settled: true }
}

fn entry_at(edit cursor: Cursor) -> (Crossing?, List<Text>) {
  var names = List<Text>()
  cursor.each_name(name => names.push(name))
  (cursor.crossing, names)
}

// What one night does with one inode number.
type Step = pass_over | look | add_name | find_name | start_again

test "a ledger matches a map, night after night" (nights: List<[Step; 4]>) {
  var file = write_empty(io.create_new("first", none), header(-1))
  var model = Map<Int, (Crossing, List<Text>)>(), all_names = List<Text>()
  var all_placed = List<(Text, Version)>()

  // The last night looks at every entry.
  all_nights = nights + [[Step.look; 4]]
  for night, steps in all_nights {
    expect read_header(file) == header(night - 1)
    var revision = Revision(file, io.create_new("night {night}", none), header(night))
    var reader = Cursor(file)
    for index, step in steps {
      inode = index - 1
      if step is :pass_over { continue }
      reader.move_to(inode)
      revision.move_to(inode)

      var names: List<Text> = model.get(inode)?.1 else []
      expect entry_at(edit reader) == (model.get(inode)?.0, names)
      expect entry_at(edit revision.cursor) == (model.get(inode)?.0, names)
      if step is :look { continue }

      revision.replace(crossing(inode, night), _ => step is not :start_again)
      if step is :start_again { names.clear() }
      name = system.decode_file_name(concat(["{night}/{index}", [0xff]]))
      if step is :find_name {
        revision.add_found_name(name)
      } else {
        revision.add_name(name)
        all_placed.push((name, crossing(inode, night).destination.version()))
      }

      all_names.push(name)
      model[inode] = (crossing(inode, night), names + [name])
    }

    file = revision.finish()
    var crossed = List<Text>()
    each_crossed_name(file, name => crossed.push(name))
    expect crossed.sorted() == all_names.sorted()

    var placed = List<(Text, Version)>()
    each_placed_name(file, (name, version) => placed.push((name, version)))
    expect placed.sorted_by(pair => pair.0) == all_placed.sorted_by(pair => pair.0)
  }
}

test "an older version's stamps aren't trusted until they're recorded again" {
  var out = start(io.create_new("older", none), header(0))
  out.add(1, bytes.encode(SavedCrossing { crossing: crossing(1, 0) }))
  older = out.finish()
  passed_over = Revision(older, io.create_new("passed over", none), header(1)).finish()

  var revision = Revision(passed_over, io.create_new("newer", none), header(2))
  revision.move_to(1)
  expect revision.cursor.crossing == Crossing { ..crossing(1, 0), is_settled: false }
  revision.replace(crossing(1, 0), _ => true)
  newer = revision.finish()

  var latest = Cursor(newer)
  latest.move_to(1)
  expect latest.crossing == crossing(1, 0)
}
