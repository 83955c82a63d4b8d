// Checks each night of --update by what's on the disk before and after it. It knows nothing of the
// ledger. Until two files are alike, a file's contents say which copy is its own, and so the plan
// can be checked exactly too.
import file_details
import io
import system { FileKind, FileTime }
import server/scenarios { run_command, wait }
import ./disks { FileSystem }
import ./model { Kind, Place, Project, Slot }
import ./scenes { clone, link, listed, on_file_system, overwrite, succeed }

type Step =
  | create(Place, Kind)
  | link(from: Place, to: Place)
  | rename(from: Place, to: Place)
  | remove(Place)
  | overwrite(Place, keeps_time: Bool)
  | touch(Place)
  | chmod(Place)
  | unshare(Place)
  | write_at_destination(Place)
  | delete_project(Project)
  | delete_old_versions
  | plain_run(Project)
  | plan
  | skip(Project?)  // on the later nights with --update that don't name it
  | update(named: Project?, budget: Budget?, is_loose: Bool)

type Budget = Int where 0 <= it <= 8

data Look { kind: FileKind, contents: Text, mode: Int, modified: FileTime? }
data File { inode: Int, look: Look }

fn File.size(self) -> Int {
  if @look.kind is :file { @look.contents.size } else { 0 }
}

fn file_at(path: Path) -> File? {
  found = try file_details.metadata(path, false)
  contents: Text = match found.kind {
    :file => io.read_text(path)
    :link => file_details.link_target(path).utf8_lossy()
    else => ""
  }

  modified: FileTime? = if found.kind is :file { found.modified } else { none }
  File { inode: found.inode, look: Look { kind: found.kind, contents, mode: found.mode, modified } }
}

// What a project has in each slot.
fn files_in(folder: Path) -> List<File?> { Slot.all.map(slot => file_at("{folder}/{slot.name}")) }

fn snapshot(top: Path) -> Map<Project, List<File?>> {
  present = Project.all.filter(project => io.exists("{top}/{project.name}"))
  Map.of(present, project => (project, files_in("{top}/{project.name}")))
}

fn distinct(files: [File?]) -> List<File> {
  Map.of(files.filter_map(file => file), file => (file.inode, file)).values()
}

// Whether these names have the same files and link groups.
fn are_alike(originals: [File?], copies: [File?], is_loose: Bool) -> Bool {
  for at, original in originals {
    if originals.find(original) != copies.find(copies[at]) { return false }
    var expected = original?.look
    if is_loose and edit expected is some(look) and copies[at] is some(made) {
      look.mode = made.look.mode
    }

    if copies[at]?.look != expected { return false }
  }

  true
}

fn expected_rows(skipped: Project?) -> Text {
  copies = snapshot("d")
  looks = distinct(copies.values().flat_map(files => files)).map(file => file.look)
  var rows = List<Text>()
  for project, names in snapshot("s") {
    if project == skipped {
      rows.push("skipped - {project.name}")
      continue
    }

    if copies.get(project) is some(made) and are_alike(names, made, false) { continue }
    files = distinct(names)
    adds = files.filter(file => not looks.has(file.look)).sum(file => file.size())
    label = if copies.has(project) { " (behind)" } else { "" }
    rows.push("{adds} {files.sum(file => file.size())} {project.name}{label}")
  }

  rows.join(", ")
}

type History {
  has_birth_times: Bool,
  steps_taken: Int = 0,
  is_plain: Bool = true,  // no two files are alike, and only ferry has written to the destination
  written: List<Place> = [],  // by others, at the destination
  skipped: Project? = none,
  intact: Set<Place> = Set(),  // names that still have the very files that they crossed with
}

fn source(place: Place) -> Path { "s/{place.project.name}/{place.slot.name}" }
fn destination(place: Place) -> Path { "d/{place.project.name}/{place.slot.name}" }
fn kind_at(place: Place) -> FileKind? { file_at(source(place))?.look.kind }
fn is_open(place: Place) -> Bool { io.exists("s/{place.project.name}") }

fn History.give_birth(self, place: Place) {
  if @has_birth_times { disks.set_birth_time(source(place), @steps_taken) }
}

fn History.take_step(edit self, step: Step) {
  @steps_taken += 1
  letter = "{Char(u8(64 + @steps_taken))}"
  before = snapshot("d")
  @intact.retain(place => not disturbs(step, place))
  match step {
    :create(place, kind) => if is_open(place) {
      io.remove(source(place))
      match kind {
        :file => {
          overwrite(source(place), letter.repeat(1 + @steps_taken % 4))
          @give_birth(place)
        }
        :symlink => file_details.with_parent(source(place), (parent, name) => {
          file_details.make_symlink_below(parent, name, letter)
        })
        :pipe => {
          file_details.make_pipe(source(place), 0o644)
          @is_plain = false
        }
      }
    }
    :link(from, to) | :rename(from, to) => {
      if from == to or kind_at(from) is none or not is_open(to) { return }
      io.remove(source(to))
      link(source(from), source(to))
      if step is :rename(_, _) { io.remove(source(from)) }
    }
    :remove(place) => io.remove(source(place))
    :overwrite(place, keeps_time) => if file_at(source(place))?.look.modified is some(time) {
      overwrite(source(place), letter)
      if keeps_time { file_details.set_times(source(place), time, time) }
    }
    :touch(place) => if kind_at(place) == :file {
      time = FileTime.from_seconds(@steps_taken)
      file_details.set_times(source(place), time, time)
    }
    :chmod(place) => if file_at(source(place)) is some(file) and file.look.kind is not :link {
      file_details.chmod(source(place), file.look.mode ^ 0o040)
    }
    :unshare(place) => if kind_at(place) == :file {
      clone(source(place), source(place))
      @give_birth(place)
      @is_plain = false
    }
    :write_at_destination(place) => if io.exists("d/{place.project.name}") {
      if file_at(destination(place))?.look.kind != :file { io.remove(destination(place)) }
      overwrite(destination(place), letter)
      @written.push(place)
      @is_plain = false
    }
    :delete_project(project) => io.remove_tree("s/{project.name}")
    :delete_old_versions => io.remove_tree("d/.ferry/old")
    :plain_run(project) => _ = run_command("run s d {project.name}")
    :skip(project) => @skipped = project
    :plan => {
      command = "plan s d --update {skip_option(@skipped_tonight(none))}"
      first = run_command(command)
      expect run_command(command).stdout == first.stdout and snapshot("d") == before
    }
    :update(named, budget, is_loose) => {
      if named is some(project) and not io.exists("s/{project.name}") { return }
      @update(named, budget, is_loose)
    }
  }

  if step is not :plain_run(_) | :update(_, _, _) { return }
  for project, copies in snapshot("d") {
    if before.get(project) == copies { continue }
    for slot in Slot.all { @intact.add(Place { project, slot }) }
  }
}

fn disturbs(step: Step, place: Place) -> Bool {
  match step {
    :create(at, _) | :link(_, at) | :remove(at) | :unshare(at) => at == place
    :rename(from, to) => from == place or to == place
    :overwrite(at, _) | :touch(at) | :chmod(at) => file_at(source(at)) == file_at(source(place))
    :write_at_destination(_) => true
    else => false
  }
}

fn History.skipped_tonight(self, named: Project?) -> Project? {
  project = try @skipped
  if project != named and io.exists("s/{project.name}") { project } else { none }
}

fn skip_option(skipped: Project?) -> Text {
  if skipped is some(project) { "--skip {project.name}" } else { "" }
}

// A name in the skipped project that's as it crossed doesn't come to share with another file.
fn History.expect_not_joined(self, skipped: Project, arrived: Project) {
  for slot in Slot.all {
    place = Place { project: skipped, slot }
    (some(original), some(made)) =
      (file_at(source(place)), file_at(destination(place))) else continue
    if not @intact.has(place) or original.look != made.look { continue }
    for other in Slot.all.map(other_slot => Place { project: arrived, slot: other_slot }) {
      expect file_at(destination(other)) != made or file_at(source(other)) == original
    }
  }
}

fn old_versions(project: Project) -> List<List<File?>> {
  folder: Path = "d/.ferry/old/{project.name}"
  count = if io.exists(folder) { io.list_names(folder).size } else { 0 }
  List.filled_by(count, index => files_in("{folder}/{index + 1}"))
}

fn History.update(self, named: Project?, budget: Budget?, is_loose: Bool) {
  (originals, before) = (snapshot("s"), snapshot("d"))
  kept = Map.of(Project.all, project => (project, old_versions(project)))
  skipped = @skipped_tonight(named)
  rows = expected_rows(skipped)
  skipped_row = if skipped is some(project) { "skipped - {project.name}" } else { "" }
  command = "run s d --update {skip_option(skipped)} {if is_loose { "--loose" } else { "" }}"
  limit = if budget is some(bytes) { "--budget {bytes}" } else { "" }
  result = run_command("{command} {named?.name else ""} {limit}")
  after = snapshot("d")

  expect snapshot("s") == originals and not result.stderr.contains("wasn't copied")
  expect not @written.is_empty() or not result.stdout.contains("held")
  if @is_plain and not is_loose { expect listed(result.stdout) == rows }
  expect listed(result.stdout).contains(skipped_row)

  // A project is left alone, or else it matches the source and its whole old version is kept.
  for project in Project.all {
    is_updated = result.stdout.contains("Updated {project.name}:")
    if is_updated or result.stdout.contains("Copied {project.name}:") {
      expect are_alike(originals[project], after[project], is_loose)
      expect before.has(project) == is_updated and before.get(project) != after[project]
      expect project != skipped
      if skipped is some(other) { @expect_not_joined(other, project) }
    } else {
      expect after.get(project) == before.get(project)
    }

    expect old_versions(project) == kept[project] + if is_updated { [before[project]] } else { [] }
  }

  for Place { project, slot } in @written {
    expect after[project][Int(slot)] == before[project][Int(slot)]
  }

  // The night adds just what it said that it would.
  earlier = distinct(before.values().flat_map(files => files))
  made = distinct(after.values().flat_map(files => files)).filter(file => not earlier.has(file))
  added = made.sum(file => file.size())
  tonight = result.stdout.lines().first_where(line => line.starts_with("Tonight:")) else ""
  expect tonight.contains("adding {added} byte") and added <= (budget else added)

  if named is none and budget is none and not result.stdout.contains("held") {
    projects = originals.keys().filter(project => project != skipped)
    copies = projects.flat_map(project => after[project])
    expect are_alike(projects.flat_map(project => originals[project]), copies, is_loose)
    expect result.exit_code == 0
      and listed(succeed(command)) == skipped_row
      and snapshot("d") == after
  }
}

const a_x = Place { project: :a, slot: :x }
const a_y = Place { project: :a, slot: :y }
const b_x = Place { project: :b, slot: :x }
const b_y = Place { project: :b, slot: :y }
const c_x = Place { project: :c, slot: :x }

// All three projects share a file, and the two that have crossed each have one of their own.
fn check_history(has_birth_times: Bool, is_slow: Bool, shared: Kind, steps: [Step]) {
  var all_steps: List<Step> = [
    :create(a_x, shared),
    :link(a_x, b_x),
    :link(a_x, c_x),
    :create(a_y, :file),
    :create(b_y, :file),
    :plain_run(:a),
    :plain_run(:b),
  ]

  all_steps.extend(steps)
  all_steps.push(:skip(none))
  all_steps.push(:update(none, none, false))
  on_file_system(FileSystem {}, () => {
    io.make_folders("d")
    for project in Project.all { io.make_folders("s/{project.name}") }
    var history = History { has_birth_times }
    for step in all_steps {
      history.take_step(step)
      wait(if is_slow { 1m } else { 10ms })
    }
  })
}

type Steps = List<Step> where it.size <= 30

test "after any history, catching up leaves both ends alike and loses nothing" (
  has_birth_times: Bool,
  is_slow: Bool,
  shared: Kind,
  steps: Steps,
) with scenarios {
  set_time_limit(120s)
  check_history(has_birth_times, is_slow, shared, steps)
}

const upsets: List<Step> = [
  :create(a_x, :file),
  :link(a_x, b_x),
  :link(a_x, b_y),
  :link(a_y, b_x),
  :rename(a_x, a_y),
  :rename(a_y, b_x),
  :remove(b_x),
  :overwrite(a_x, false),
  :overwrite(b_x, true),
  :touch(a_x),
  :chmod(c_x),
  :unshare(a_x),
  :unshare(b_x),
  :write_at_destination(a_x),
  :delete_project(:a),
  :delete_project(:b),
]

// Generated steps seldom pile up on one file like this.
test "any two upsets catch up, whichever project goes between them" with scenarios {
  set_time_limit(300s)
  var steps: List<Step> = [upsets[each(0..upsets.size)]]
  steps.push(
    if each(true, false) { :update(each(Project.all), none, false) } else { :plain_run(:c) }
  )
  steps.push(upsets[each(0..upsets.size)])
  is_modern = each(true, false)
  check_history(is_modern, is_modern, :file, steps)
}

test "any two upsets catch up, whichever project is skipped on the first night after them"
    with scenarios {
  set_time_limit(300s)
  steps: List<Step> = [
    upsets[each(0..upsets.size)],
    upsets[each(0..upsets.size)],
    :skip(each(Project.all)),
    :update(none, none, false),
  ]

  is_modern = each(true, false)
  check_history(is_modern, is_modern, :file, steps)
}

test "a file that changes back finds its old copy under a name that it has lost" with scenarios {
  steps: List<Step> = [:rename(b_x, b_y), :chmod(a_x), :update(:a, none, false), :chmod(a_x)]
  check_history(
    each(true, false),
    each(true, false),
    :file,
    steps + [each(Step.plan, Step.create(b_x, :file))],
  )
}

test "a project that the plan lets through isn't stopped by another's edited copy" with scenarios {
  steps: List<Step> = [:write_at_destination(b_x), :link(a_y, b_x), :overwrite(b_x, true)]
  check_history(false, false, :symlink, steps)
}

test "a mode that --loose passed over holds nothing once the old versions are deleted"
    with scenarios {
  check_history(false, false, :file, [
    :link(b_x, b_y),
    :chmod(b_y),
    :update(:b, none, true),
    :delete_old_versions,
  ])
}
