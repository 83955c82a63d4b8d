// A model of SPEC.md and NOTES.md, which takes each step on the simulated disk too. It knows a
// file by a number that's never reused, and compares contents where the program may trust stamps.
import file_details
import io
import system { FileTime }
import unix
import server/scenarios { run_command, wait }
import ./disks

pub type Project = a | b | c
pub type Slot = x | y
pub data Place { project: Project, slot: Slot }
pub type End = source | destination
pub type Kind = file | symlink | pipe

pub type Step =
  | create(Place, Kind, size: u8)
  | link(from: Place, to: Place)
  | remove(End, Place)
  | overwrite(End, Place, keeps_time: Bool)
  | chmod(End, Place)
  | replace_copy(Place)      // with a new file
  | mend_copy(Place)         // in place, with the source's contents
  | unshare(Place)           // The name gets a file of its own, with the same contents and time.
  | remove_project(Project)  // from the destination
  | toggle_loose
  | plan
  | copy_project(Project, may_split: Bool)
  | night(budget: u8)

data File { kind: Kind, contents: Text, mode: Int }

// What's remembered under an inode number.
data Crossed { original: Int, made: Int, names: List<Place> }

pub type Model {
  has_birth_times: Bool,
  is_loose: Bool,
  steps_taken: Int = 0,
  files: List<File> = [],
  inodes: Map<Int, Int> = Map(),
  names: Map<(End, Place), Int> = Map(),
  ledger: Map<Int, Crossed> = Map(),
  crossed: List<Project> = [],
  removed: List<Project> = [],  // these only cross again by name
  parted: Set<Int> = Set(),     // files that --split gave another copy
  intact: Set<Place> = Set(),   // names that crossed, and still have the same files at both ends
}

pub fn Model.new(has_birth_times: Bool, is_loose: Bool) -> Model {
  io.make_folders("new")
  for project in Project.all { io.make_folders("old/{project.name}") }
  Model { has_birth_times, is_loose }
}

fn path_of(end: End, place: Place) -> Path {
  top: Path = if end is :source { "old" } else { "new" }
  "{top}/{place.project.name}/{place.slot.name}"
}

fn places_in(project: Project) -> List<Place> { Slot.all.map(slot => Place { project, slot }) }

fn stat(end: End, place: Place) -> unix.Metadata {
  file_details.metadata(path_of(end, place), false) else panic("the model has that name")
}

fn on_disk(end: End, place: Place) -> File? {
  path = path_of(end, place)
  metadata = try file_details.metadata(path, false)
  (kind, contents): (Kind, Text) = match metadata.kind {
    :link => (:symlink, file_details.link_target(path).utf8_lossy())
    :pipe => (:pipe, "")
    else => (:file, io.read_text(path))
  }

  File { kind, contents, mode: metadata.mode }
}

fn is_shared(end: End, first: Place, second: Place) -> Bool {
  stat(end, first).is_same_file(stat(end, second))
}

// Each step writes a letter of its own.
fn Model.new_contents(self, size: Int) -> Text { "{Char(u8(65 + @steps_taken))}".repeat(size) }

fn Model.remove(edit self, end: End, place: Place) {
  if @names.swap_remove((end, place)) is not none { io.remove(path_of(end, place)) }
  _ = @intact.swap_remove(place)
}

fn Model.create(edit self, end: End, place: Place, kind: Kind, contents: Str) {
  @remove(end, place)
  (path, file) = (path_of(end, place), @files.size)
  match kind {
    :file => {
      io.save(path, contents)
      if @has_birth_times { disks.set_birth_time(path, 1 + file) }
    }
    :symlink => file_details.with_parent(path, (parent, name) => {
      file_details.make_symlink_below(parent, name, "target {file}")
    })
    :pipe => {
      // Nothing but its number then tells one pipe from another.
      file_details.make_pipe(path, 0o644)
      file_details.set_times(path, FileTime.from_seconds(1), FileTime.from_seconds(1))
    }
  }

  @files.push(on_disk(end, place) else panic("it was just made"))
  @inodes[file] = stat(end, place).inode
  @names[(end, place)] = file
}

fn Model.file_at(self, end: End, place: Place, kind: Kind) -> Int? {
  file = try @names.get((end, place))
  if @files[file].kind == kind { file } else { none }
}

fn Model.overwrite(edit self, end: End, place: Place, contents: Str, keeps_time: Bool) {
  // NOTES.md allows a copy's edit to be missed within a tick, if it keeps its size and time.
  if keeps_time and end is :destination { wait(disks.tick) }
  before = stat(end, place)
  io.open_to_write(path_of(end, place)).write_at(0, contents)
  if keeps_time {
    file_details.set_times(path_of(end, place), before.modified, before.accessed)
  }

  @files[@names[(end, place)]].contents = contents
}

pub fn Model.take_step(edit self, step: Step) {
  @steps_taken += 1
  match step {
    :create(place, kind, size) => @create(:source, place, kind, @new_contents(1 + Int(size) % 99))
    :link(from, to) => if from != to and @names.get((:source, from)) is some(file) {
      @remove(:source, to)
      file_details.make_hard_link(path_of(:source, from), path_of(:source, to))
      @names[(:source, to)] = file
    }
    :remove(end, place) => @remove(end, place)
    :overwrite(end, place, keeps_time) => if @file_at(end, place, :file) is some(file) {
      // Without birth times, the modification time is part of what identifies a file.
      is_identity = end is :source and not @has_birth_times
      @overwrite(end, place, @new_contents(@files[file].contents.size), keeps_time or is_identity)
    }
    :chmod(end, place) => if @names.get((end, place)) is some(file)
        and @files[file].kind is not :symlink {
      @files[file].mode ^= 0o040
      file_details.chmod(path_of(end, place), @files[file].mode)
    }
    :replace_copy(place) => if @names.has((:destination, place)) {
      @create(:destination, place, :file, @new_contents(1))
    }
    :mend_copy(place) => if @intact.has(place) and @file_at(:source, place, :file) is some(file) {
      @overwrite(:destination, place, @files[file].contents, false)
    }
    :unshare(place) => if @file_at(:source, place, :file) is some(file) {
      before = stat(:source, place)
      @create(:source, place, :file, @files[file].contents)
      file_details.set_times(path_of(:source, place), before.modified, before.accessed)
    }
    :remove_project(project) => if @crossed.has(project) {
      for place in places_in(project) { @remove(:destination, place) }
      io.remove("new/{project.name}")
      @crossed.retain(other => other != project)
      @removed.push(project)
    }
    :toggle_loose => @is_loose = not @is_loose
    :plan => @run_night("plan", none, none, false)
    :copy_project(project, may_split) => @run_night("run", project, none, may_split)
    :night(budget) => @run_night("run", none, Int(budget), false)
  }
}

type Standing = to_copy | to_link(made: Int) | conflict

// What's remembered of the file, or of one that can't be told from it.
fn Model.remembered(self, file: Int) -> Crossed? {
  crossed = try @ledger.get(@inodes[file])
  now = @files[file]
  is_told_apart = now.kind != @files[crossed.original].kind
    or (@has_birth_times and now.kind is :file and crossed.original != file)
  if is_told_apart { none } else { crossed }
}

fn Model.standing(self, file: Int, may_split: Bool) -> Standing {
  crossed = @remembered(file) else return :to_copy
  now = @files[file]
  names = crossed.names.filter(place => @names.has((:destination, place)))
  name = names.first_where(place => @names[(:destination, place)] == crossed.made)
    else names.first_where(place => (@names.get((:source, place)) else file) == file)
  if name.map(place => @names[(:destination, place)]) is some(made)
      and @files[made].contents == now.contents {
    if @files[made].mode == now.mode or @is_loose { return :to_link(made) }
  } else if not names.any(place => @names.get((:source, place)) == file) {
    return :to_copy
  }

  if may_split { :to_copy } else { :conflict }
}

fn Model.files_in(self, projects: [Project]) -> List<Int> {
  places = projects.flat_map(project => places_in(project))
  Set.of(places.filter_map(place => @names.get((:source, place)))).keys()
}

fn Model.size_of(self, file: Int) -> Int {
  if @files[file].kind is :file { @files[file].contents.size } else { 0 }
}

fn Model.added_by(self, projects: [Project], may_split: Bool) -> Int {
  @files_in(projects)
    .filter(file => @standing(file, may_split) is :to_copy)
    .sum(file => @size_of(file))
}

// Returns the start of the line that reports it.
fn Model.copy_project(edit self, project: Project, may_split: Bool) -> Text {
  for _, edit crossed in @ledger { crossed.names.retain(place => place.project != project) }

  var added = 0, copied = 0, linked = 0
  for file in @files_in([project]) {
    var crossed = Crossed { original: file, made: @files.size, names: [] }
    if @standing(file, may_split) is :to_link(made) {
      (crossed.made, crossed.names) = (made, @ledger[@inodes[file]].names)
      linked += 1
    } else {
      if @remembered(file) is some(earlier) {
        crossed.names = earlier.names.filter(place => @names.get((:source, place)) == file)
      }

      @files.push(@files[file])
      added += @size_of(file)
      copied += 1
    }

    for place in places_in(project).filter(place => @names.get((:source, place)) == file) {
      @names[(:destination, place)] = crossed.made
      crossed.names.push(place)
    }

    @ledger[@inodes[file]] = crossed
  }

  @crossed.push(project)
  counts = "{bytes(added)} in {copied.with_noun("file", "files")}, and linked {linked}"
  "Copied {project.name}: added {counts} to earlier copies"
}

fn bytes(count: Int) -> Text { count.with_noun("byte", "bytes") }

fn Model.total_line(self, title: Str, projects: [Project], may_split: Bool) -> Text {
  count = projects.size.with_noun("project", "projects")
  "{title}: {count}, adding {bytes(@added_by(projects, may_split))}"
}

// Runs a command, and checks what it prints, its exit code and both ends of the disk.
fn Model.run_night(edit self, command: Str, named: Project?, budget: Int?, may_split: Bool) {
  remaining = Project.all.filter(project => {
    not @crossed.has(project) and (not @removed.has(project) or named == project)
  })

  ready = remaining.filter(project => {
    not @files_in([project]).any(file => @standing(file, may_split) is :conflict)
  })

  // A file that stands in for a lost copy is recorded as the copy, once its stamps have settled.
  for file in @files_in(remaining) {
    if @standing(file, may_split) is :to_link(made) and made != @ledger[@inodes[file]].made {
      wait(1m)
      @ledger[@inodes[file]].made = made
    }
  }

  var lines: List<Text> = ["ADDS FULL SIZE PROJECT"]
  for project in remaining {
    sizes = "{@added_by([project], may_split)} {@files_in([project]).sum(file => @size_of(file))}"
    lines.push("{if ready.has(project) { sizes } else { "held -" }} {project.name}")
  }

  asked_for = remaining.filter(project => named is none or named == project)
  candidates = asked_for.filter(project => ready.has(project))
  var tonight = List<Project>(), picks = List<Text>()
  for project in candidates {
    size = @added_by(tonight + [project], may_split)
    if budget is some(limit) and size > limit { continue }
    picks.push("{size - @added_by(tonight, may_split)} {project.name}")
    tonight.push(project)
  }

  lines.push(@total_line("Ready", ready, may_split))
  lines.push(@total_line("Tonight", tonight, may_split))
  lines.extend(picks)
  arriving = if command == "run" { tonight } else { [] }
  for project in arriving { lines.push(@copy_project(project, may_split)) }

  var arguments = "{command} old new {named?.name else ""}"
  if budget is some(limit) { arguments.add(" --budget {limit}") }
  if may_split { arguments.add(" --split") }
  if @is_loose { arguments.add(" --loose") }
  result = run_command(arguments)

  // What follows a semicolon has tests of its own.
  expect result.stdout.lines().map(line => line.cut(';').0.words().list().join(" ")) == lines
  is_stuck = tonight.is_empty() and not candidates.is_empty()
  expect result.exit_code == if is_stuck or candidates != asked_for { 1 } else { 0 }

  for project in arriving { @expect_no_harm(project, may_split) }
  @expect_same_disk()
}

// These rules hold whatever the rest of the model says about a project that has just arrived.
fn Model.expect_no_harm(edit self, project: Project, may_split: Bool) {
  for place in places_in(project) {
    (original, made) = (on_disk(:source, place), on_disk(:destination, place))
    expect made?.contents == original?.contents and (made == original or @is_loose)
    if original is none { continue }

    at_source = @intact.filter(other => is_shared(:source, place, other))
    at_destination = @intact.filter(other => is_shared(:destination, place, other))
    expect at_destination.all(other => at_source.has(other))

    // Only --split starts another copy, and a group that it never parted is whole.
    file = @names[(:source, place)]
    if at_destination.is_empty() and not at_source.is_empty() {
      expect may_split
      @parted.add(file)
    }

    expect at_destination == at_source or @parted.has(file)

    @intact.add(place)
  }
}

fn Model.expect_same_disk(self) {
  expect io.list_names("new")
    == [Text(".ferry")] + @crossed.map(project => Text(project.name)).sorted()
  for end in End.all {
    for place in Project.all.flat_map(project => places_in(project)) {
      expect on_disk(end, place) == @names.get((end, place)).map(file => @files[file])
    }
  }

  for (end, place), file in @names {
    for (other_end, other), other_file in @names {
      expect stat(end, place).is_same_file(stat(other_end, other)) == (file == other_file)
    }
  }
}

pub fn Model.is_finished(self) -> Bool { @crossed.size == Project.all.size }
