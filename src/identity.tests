import system { FileTime }

fn stamp(inode: Int, born: Int?) -> Stamp {
  time = FileTime.from_seconds(1000)
  Stamp { kind: :file, inode, born, size: 5, modified: time, changed: time }
}

fn untouched(born: Int?) -> Evidence {
  (source, destination) = (stamp(7, born), stamp(70, born))
  crossing = Crossing { source, destination, is_settled: true }
  Evidence {
    crossing,
    source,
    destination,
    has_old_name: true,
    is_missed: false,
    has_rival: false,
    has_same_permissions: true,
    has_same_contents: none,
  }
}

const later = FileTime.from_seconds(2000)

test "an untouched file is linked" { expect judge(untouched(each(some(1), none))) == :link }

test "a file with a new birth time or no record is only linked by a name and a comparison" {
  var evidence = untouched(1)
  if each(true, false) { evidence.source.born = 2 } else { evidence.crossing = none }
  expect judge(evidence) == :compare
  expect judge(Evidence { ..evidence, has_same_contents: false }) == :conflict(:contents)
  evidence.has_same_contents = true
  expect judge(evidence) == :link
  expect judge(Evidence { ..evidence, has_old_name: false }) == :new_file
}

test "a file that gained or lost a name is read before it's linked" {
  var evidence = untouched(each(some(1), none))
  evidence.source.changed = later
  evidence.has_old_name = each(true, false)
  expect judge(evidence) == :compare
  expect judge(Evidence { ..evidence, has_same_contents: true }) == :link
}

test "without birth times, a stranger with the number is new, or is found out by its contents" {
  var evidence = untouched(none)
  evidence.has_old_name = false
  evidence.source.changed = later
  expect judge(Evidence { ..evidence, has_same_contents: false }) == :copy_again
  evidence.source.modified = later
  expect judge(evidence) == :new_file
}

test "an edited copy is a conflict while its name shares the file at the source" {
  var evidence = untouched(1)
  evidence.destination = Stamp { ..stamp(70, 1), changed: later }
  expect judge(evidence) == :compare
  evidence.has_same_contents = false
  expect judge(evidence) == :conflict(:contents)
  expect judge(Evidence { ..evidence, has_old_name: false }) == :copy_again
}

test "other permissions are a conflict whatever the stamps say, and take no reading" {
  expect judge(Evidence { ..untouched(1), has_same_permissions: false }) == :conflict(:permissions)
}

test "a copy that's gone is only made again if it isn't missed" {
  evidence = Evidence { ..untouched(1), destination: none }
  expect judge(evidence) == :copy_again
  expect judge(Evidence { ..evidence, is_missed: true }) == :missing
}

test "a stamp from within a tick of the last change isn't trusted" {
  expect not stamp(7, 1).is_settled(Moment.from_seconds(1002))
  expect not stamp(7, 1).is_settled(Moment.from_seconds(5))
  expect stamp(7, 1).is_settled(Moment.from_seconds(1003))

  var evidence = untouched(1)
  if edit evidence.crossing is some(crossing) { crossing.is_settled = false }
  expect judge(evidence) == :compare
}

test "another kind of file is a new one, whatever its time, unless it has a crossed name" {
  var evidence = untouched(none)
  evidence.source.kind = :pipe
  expect judge(Evidence { ..evidence, has_old_name: false }) == :new_file
  expect judge(evidence) == :compare
}

test "without birth times or an old name, a file of another size is a new one" {
  var evidence = untouched(none)
  evidence.has_old_name = false
  evidence.source.size += 1
  expect judge(evidence) == :new_file
}

test "a copy that has just been made is trusted only if its modification time is old" {
  now = later.moment()
  just_made = Stamp { ..stamp(70, 1), changed: later }
  expect Crossing(stamp(7, 1), just_made, now).is_settled
  expect not Crossing(stamp(7, 1), Stamp { ..just_made, modified: later }, now).is_settled
}

test "a copy that's dated in the future is trusted once it has been left alone" {
  postdated = Stamp { ..stamp(70, 1), modified: FileTime.from_seconds(9000) }
  expect Crossing(stamp(7, 1), postdated, later.moment()).is_settled
}
