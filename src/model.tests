// A model of SPEC.md and NOTES.md, which takes each step on the simulated disk too. It knows a
// file by a number that's never reused, and compares contents where the program may trust stamps.
import file_details
import io
import system { FileTime }
import unix
import server/scenarios { run_command, wait }
import ./disks

pub type Project = a | b | c
pub type Slot = x | y
pub data Place { project: Project, slot: Slot }
pub type End = source | destination
pub type Kind = file | symlink | pipe

pub type Step =
  | create(Place, Kind, size: u8)
  | link(from: Place, to: Place)
  | remove(End, Place)
  | overwrite(End, Place, keeps_time: Bool)
  | chmod(End, Place)
  | replace_copy(Place)  // with a new file
  | mend_copy(Place)  // in place, with the source's contents
  | unshare(Place)  // The name gets a file of its own, with the same contents and time.
  | restore(keeps_links: Bool, reuses_numbers: Bool)  // Each file at the source is made again.
  | remove_project(Project)  // from the destination
  | toggle_loose
  | toggle_skip(Project)  // on the nights that don't name it
  | plan
  | copy_project(Project, may_split: Bool)
  | night(budget: u8)

data File { kind: Kind, contents: Text, mode: Int }

// What's remembered under an inode number. `arrived_as` are the names that were made for the file.
data Crossed {
  original: Int,
  size_and_time: (Int, FileTime),
  made: Int,
  names: List<Place>,
  arrived_as: List<Place>,
}

// A file at the source has a name that leads to a copy, or else it's remembered to have had one.
data Claim { file: Int, made: Int, has_name: Bool }

pub type Model {
  has_birth_times: Bool,
  is_coarse: Bool,
  is_loose: Bool,
  steps_taken: Int = 0,
  skipped: Set<Project> = Set(),
  files: List<File> = [],
  inodes: Map<Int, Int> = Map(),
  names: Map<(End, Place), Int> = Map(),
  ledger: Map<Int, Crossed> = Map(),
  claims: List<Claim> = [],     // as they were when the night began
  excused: List<Int> = [],      // files that a project had, which is being copied again tonight
  brought: Set<Place> = Set(),  // the names that each project had when it last crossed
  crossed: List<Project> = [],
  removed: List<Project> = [],  // these only cross again by name
  parted: Set<Int> = Set(),     // files that --split gave another copy
  intact: Set<Place> = Set(),   // names that crossed, and still have the same files at both ends
}

pub fn Model.new(has_birth_times: Bool, is_coarse: Bool, is_loose: Bool) -> Model {
  io.make_folders("new")
  for project in Project.all { io.make_folders("old/{project.name}") }
  Model { has_birth_times, is_coarse, is_loose }
}

fn path_of(end: End, place: Place) -> Path {
  top: Path = if end is :source { "old" } else { "new" }
  "{top}/{place.project.name}/{place.slot.name}"
}

fn places_in(project: Project) -> List<Place> { Slot.all.map(slot => Place { project, slot }) }

fn all_places() -> List<Place> { Project.all.flat_map(project => places_in(project)) }

fn stat(end: End, place: Place) -> unix.Metadata {
  file_details.metadata(path_of(end, place), false) else panic("the model has that name")
}

fn on_disk(end: End, place: Place) -> File? {
  path = path_of(end, place)
  metadata = try file_details.metadata(path, false)
  (kind, contents): (Kind, Text) = match metadata.kind {
    :link => (:symlink, file_details.link_target(path).utf8_lossy())
    :pipe => (:pipe, "")
    else => (:file, io.read_text(path))
  }

  File { kind, contents, mode: metadata.mode }
}

fn is_shared(end: End, first: Place, second: Place) -> Bool {
  stat(end, first).is_same_file(stat(end, second))
}

// Each step writes a letter of its own.
fn Model.new_contents(self, size: Int) -> Text { "{Char(u8(65 + @steps_taken))}".repeat(size) }

fn Model.remove(edit self, end: End, place: Place) {
  if @names.swap_remove((end, place)) is not none { io.remove(path_of(end, place)) }
  _ = @intact.swap_remove(place)
}

fn Model.create(edit self, end: End, place: Place, kind: Kind, contents: Str) {
  @remove(end, place)
  (path, file) = (path_of(end, place), @files.size)
  match kind {
    :file => {
      io.save(path, contents)
      if @has_birth_times { disks.set_birth_time(path, 1 + file) }
    }
    :symlink => file_details.with_parent(path, (parent, name) => {
      file_details.make_symlink_below(parent, name, contents)
    })
    :pipe => {
      // Nothing but its number then tells one pipe from another.
      file_details.make_pipe(path, 0o644)
      file_details.set_times(path, FileTime.from_seconds(1), FileTime.from_seconds(1))
    }
  }

  @files.push(on_disk(end, place) else panic("it was just made"))
  @inodes[file] = stat(end, place).inode
  @names[(end, place)] = file
}

fn Model.file_at(self, end: End, place: Place, kind: Kind) -> Int? {
  file = try @names.get((end, place))
  if @files[file].kind == kind { file } else { none }
}

fn Model.overwrite(edit self, end: End, place: Place, contents: Str, keeps_time: Bool) {
  // NOTES.md allows a copy's edit to be missed within a tick, if it keeps its size and time.
  if keeps_time and end is :destination { wait(disks.tick) }
  before = stat(end, place)
  io.open_to_write(path_of(end, place)).write_at(0, contents)
  if keeps_time {
    file_details.set_times(path_of(end, place), before.modified, before.accessed)
  }

  @files[@names[(end, place)]].contents = contents
}

fn Model.link(edit self, from: Place, to: Place) {
  @remove(:source, to)
  file_details.make_hard_link(path_of(:source, from), path_of(:source, to))
  @names[(:source, to)] = @names[(:source, from)]
}

fn Model.restore(edit self, keeps_links: Bool, reuses_numbers: Bool) {
  places = all_places().filter(place => @names.has((:source, place)))
  backup = places.map(place => (place, @names[(:source, place)], stat(:source, place)))
  for index, place in places {
    if not reuses_numbers {
      file_details.make_hard_link(path_of(:source, place), "./kept {@steps_taken} {index}")
    }

    @remove(:source, place)
  }

  var restored = Map<Int, Place>()
  for (place, file, before) in backup.reversed() {
    if keeps_links and restored.get(file) is some(first) {
      @link(first, place)
      continue
    }

    File { kind, contents, mode } = copy @files[file]
    @create(:source, place, kind, contents)
    file_details.with_parent(path_of(:source, place), (parent, name) => {
      file_details.set_metadata(parent, name, modified: before.modified)
      if kind is not :symlink { file_details.set_metadata(parent, name, mode: mode) }
    })

    @files[@names[(:source, place)]].mode = mode
    restored[file] = place
  }
}

pub fn Model.take_step(edit self, step: Step) {
  @steps_taken += 1
  match step {
    :create(place, kind, size) => @create(:source, place, kind, @new_contents(1 + Int(size) % 99))
    :link(from, to) => if from != to and @names.has((:source, from)) { @link(from, to) }
    :remove(end, place) => @remove(end, place)
    :overwrite(end, place, keeps_time) => if @file_at(end, place, :file) is some(file) {
      // Without birth times, the modification time is part of what identifies a file.
      is_identity = end is :source and not @has_birth_times
      @overwrite(end, place, @new_contents(@files[file].contents.size), keeps_time or is_identity)
    }
    :chmod(end, place) => if @names.get((end, place)) is some(file)
        and @files[file].kind is not :symlink {
      @files[file].mode ^= 0o040
      file_details.chmod(path_of(end, place), @files[file].mode)
    }
    :replace_copy(place) => if @names.has((:destination, place)) {
      @create(:destination, place, :file, @new_contents(1))
    }
    :mend_copy(place) => if @intact.has(place) and @file_at(:source, place, :file) is some(file) {
      @overwrite(:destination, place, @files[file].contents, false)
    }
    :unshare(place) => if @file_at(:source, place, :file) is some(file) {
      before = stat(:source, place)
      @create(:source, place, :file, @files[file].contents)
      file_details.set_times(path_of(:source, place), before.modified, before.accessed)
    }
    :restore(keeps_links, reuses_numbers) => @restore(keeps_links, reuses_numbers)
    :remove_project(project) => if @crossed.has(project) {
      for place in places_in(project) { @remove(:destination, place) }
      io.remove("new/{project.name}")
      @crossed.retain(other => other != project)
      @removed.push(project)
    }
    :toggle_loose => @is_loose = not @is_loose
    :toggle_skip(project) => if @skipped.has(project) {
      _ = @skipped.swap_remove(project)
    } else {
      @skipped.add(project)
    }
    :plan => @run_night("plan", none, none, false)
    :copy_project(project, may_split) => @run_night("run", project, none, may_split)
    :night(budget) => @run_night("run", none, Int(budget), false)
  }
}

type Standing = to_copy | to_link(made: Int) | conflict

fn Model.names_of(self, end: End, file: Int) -> List<Place> {
  all_places().filter(place => @names.get((end, place)) == file)
}

fn Model.copy_at(self, place: Place) -> Int? { @names.get((:destination, place)) }

fn Model.size_and_time(self, file: Int) -> (Int, FileTime) {
  now = stat(:source, @names_of(:source, file)[0])
  (now.size, if @is_coarse { disks.rounded(now.modified) } else { now.modified })
}

fn Model.has_birth_time(self, file: Int) -> Bool { @has_birth_times and @files[file].kind is :file }

// The file's names at the source that are at the destination too.
fn Model.crossed_names(self, file: Int) -> List<Place> {
  @names_of(:source, file).filter(place => @copy_at(place) is not none)
}

// What's remembered of the file, or of one that can't be told from it with the help of `names`.
fn Model.remembered(self, file: Int, names: [Place]) -> Crossed? {
  crossed = try @ledger.get(@inodes[file])
  is_same = @files[file].kind == @files[crossed.original].kind
    and if @has_birth_time(file) {
      crossed.original == file
    } else {
      crossed.size_and_time == @size_and_time(file) or names.any(place => crossed.names.has(place))
    }

  if is_same { crossed } else { none }
}

// Whether the file has crossed names, none of which is remembered as its own.
fn Model.is_found_by_name(self, file: Int) -> Bool {
  names = @crossed_names(file)
  recorded = @remembered(file, names)?.names else []
  not names.is_empty() and not names.any(place => recorded.has(place))
}

fn Model.passes_for(self, made: Int, recorded: Int) -> Bool {
  has_birth_times = @has_birth_time(made) and @has_birth_time(recorded)
  if has_birth_times { made == recorded } else { @inodes[made] == @inodes[recorded] }
}

fn Model.earlier_copy(self, file: Int) -> Int? {
  names = @crossed_names(file)
  if @is_found_by_name(file) {
    latest_first = @crossed.reversed().flat_map(project => places_in(project))
    return @copy_at(try latest_first.first_where(place => names.has(place)))
  }

  crossed = try @remembered(file, names)
  copies = crossed.names.filter_map(place => @copy_at(place))
  stand_ins = crossed.names
    .filter(place => (@names.get((:source, place)) else file) == file)
    .filter_map(place => @copy_at(place))
  copies.first_where(made => @passes_for(made, crossed.made)) else stand_ins.first()
}

fn Model.is_contested(self, file: Int, made: Int) -> Bool {
  shares_a_name = @claims.has(Claim { file, made, has_name: true })
  @claims
    .filter(claim => claim.made == made and claim.file != file)
    .filter(rival => rival.has_name or not shares_a_name)
    .any(rival => @have_same_contents(rival.file, made) or @has_crossed_as(rival.file, made))
}

fn Model.has_crossed_as(self, file: Int, made: Int) -> Bool {
  places = @remembered(file, @names_of(:source, file))?.arrived_as else []
  places.any(place => @copy_at(place) == made)
}

// The files in crossed projects that have none of their copy's names.
fn Model.moved_files(self) -> List<Int> {
  @files_in(@crossed + @removed).filter(file => {
    copies = @crossed_names(file).filter_map(place => @copy_at(place))
    @remembered(file, []) is some(crossed)
      and not copies.any(made => @inodes[made] == @inodes[crossed.made])
  })
}

fn Model.have_same_contents(self, first: Int, second: Int) -> Bool {
  @files[first].kind == @files[second].kind and @files[first].contents == @files[second].contents
}

// The names that crossed and are the file's, by what's remembered or, if it's shared, by the
// source.
fn Model.names_brought(self, file: Int) -> List<Place> {
  names = @names_of(:source, file)
  names.filter(place => names.size > 1 and @brought.has(place))
    + (@remembered(file, [])?.names else [])
}

fn Model.is_missed(self, file: Int) -> Bool {
  is_there = @remembered(file, []) is some(crossed)
    and crossed.names.any(
      place => @copy_at(place) is some(made) and @passes_for(made, crossed.made)
    )
  missing = @names_brought(file).filter(place => @copy_at(place) is none)
  not @excused.has(file)
    and missing.any(place => not is_there or @names.get((:source, place)) == file)
}

fn Model.standing(self, file: Int, may_split: Bool) -> Standing {
  alone: Standing = if @is_missed(file) and not may_split { :conflict } else { :to_copy }
  made = @earlier_copy(file) else return alone
  if @have_same_contents(file, made) {
    is_permitted = @files[made].mode == @files[file].mode or @is_loose
    if is_permitted and not @is_contested(file, made) { return :to_link(made) }
  } else if @crossed_names(file).is_empty() {
    return alone
  }

  if may_split { :to_copy } else { :conflict }
}

fn Model.find_claims(self, remaining: [Project]) -> List<Claim> {
  var claims = List<Claim>()
  for file in @files_in(Project.all) {
    for made in @crossed_names(file).filter_map(place => @copy_at(place)) {
      claims.push(Claim { file, made, has_name: true })
    }
  }

  for file in @files_in(remaining) + @moved_files() {
    for made in (@remembered(file, [])?.names else []).filter_map(place => @copy_at(place)) {
      claims.push(Claim { file, made, has_name: false })
    }
  }

  claims
}

fn Model.remember(edit self, file: Int, made: Int, is_linked: Bool) {
  var names = @crossed_names(file), arrived_as = List<Place>()
  if not @is_found_by_name(file) and @remembered(file, names) is some(crossed) {
    names = crossed.names.filter(place => is_linked or @names.get((:source, place)) == file)
    arrived_as = crossed.arrived_as.filter(place => names.has(place))
  }

  size_and_time = @size_and_time(file)
  @ledger[@inodes[file]] = Crossed { original: file, size_and_time, made, names, arrived_as }
}

fn Model.files_in(self, projects: [Project]) -> List<Int> {
  places = projects.flat_map(project => places_in(project))
  Set.of(places.filter_map(place => @names.get((:source, place)))).keys()
}

// The files that a skipped project may need, and that only a crossed name ties to their copies.
fn Model.files_left_out(self, remaining: [Project], skipped: Set<Project>) -> List<Int> {
  if skipped.all(project => @crossed.has(project) or @removed.has(project)) { return [] }
  @files_in(Project.all).filter(file => {
    not @files_in(remaining).has(file)
      and 0 < @crossed_names(file).size < @names_of(:source, file).size
      and (@is_found_by_name(file) or @remembered(file, []) is none)
  })
}

fn Model.size_of(self, file: Int) -> Int {
  if @files[file].kind is :file { @files[file].contents.size } else { 0 }
}

fn Model.added_by(self, projects: [Project], may_split: Bool) -> Int {
  @files_in(projects)
    .filter(file => @standing(file, may_split) is :to_copy)
    .sum(file => @size_of(file))
}

// Returns the start of the line that reports it.
fn Model.copy_project(edit self, project: Project, may_split: Bool) -> Text {
  for _, edit crossed in @ledger {
    crossed.names.retain(place => place.project != project)
    crossed.arrived_as.retain(place => place.project != project)
  }

  @brought.retain(place => place.project != project)

  var added = 0, copied = 0, linked = 0
  for (file, standing) in @files_in([project]).map(file => (file, @standing(file, may_split))) {
    if standing is :to_link(made) {
      @remember(file, made, is_linked: true)
      linked += 1
    } else {
      made = @files.size
      @remember(file, made, is_linked: false)
      @files.push(@files[file])
      @inodes[made] = -made  // It has no number until the command has run.
      added += @size_of(file)
      copied += 1
    }

    for place in @names_of(:source, file).filter(place => place.project == project) {
      @names[(:destination, place)] = @ledger[@inodes[file]].made
      @brought.add(place)
      @ledger[@inodes[file]].names.push(place)
      @ledger[@inodes[file]].arrived_as.push(place)
    }
  }

  @crossed.push(project)
  counts = "{bytes(added)} in {copied.with_noun("file", "files")}, and linked {linked}"
  "Copied {project.name}: added {counts} to earlier copies"
}

fn bytes(count: Int) -> Text { count.with_noun("byte", "bytes") }

fn Model.total_line(self, title: Str, projects: [Project], may_split: Bool) -> Text {
  count = projects.size.with_noun("project", "projects")
  "{title}: {count}, adding {bytes(@added_by(projects, may_split))}"
}

// Runs a command, and checks what it prints, its exit code and both ends of the disk.
fn Model.run_night(edit self, command: Str, named: Project?, budget: Int?, may_split: Bool) {
  skipped = @skipped.filter(project => named != project)
  remaining = Project.all.filter(project => not skipped.has(project)).filter(project => {
    not @crossed.has(project) and (not @removed.has(project) or named == project)
  })

  @claims = @find_claims(remaining)
  @excused = @files_in(remaining).filter(file => {
    @names_brought(file).any(place => remaining.has(place.project))
  })

  ready = remaining.filter(project => {
    not @files_in([project]).any(file => @standing(file, may_split) is :conflict)
  })

  // A file or a copy that stands in for a lost one is recorded, once its stamps have settled.
  for file in @files_in(remaining) + @files_left_out(remaining, skipped) {
    :to_link(made) = @standing(file, may_split) else continue
    if not @is_found_by_name(file) {
      crossed = @ledger[@inodes[file]]
      if (crossed.made, crossed.size_and_time) != (made, @size_and_time(file)) { wait(1m) }
    }

    @remember(file, made, is_linked: true)
  }

  var lines: List<Text> = ["ADDS FULL SIZE PROJECT"]
  for project in Project.all {
    if skipped.has(project) { lines.push("skipped - {project.name}") }
    if not remaining.has(project) { continue }
    sizes = "{@added_by([project], may_split)} {@files_in([project]).sum(file => @size_of(file))}"
    lines.push("{if ready.has(project) { sizes } else { "held -" }} {project.name}")
  }

  asked_for = remaining.filter(project => named is none or named == project)
  candidates = asked_for.filter(project => ready.has(project))
  var tonight = List<Project>(), picks = List<Text>()
  for project in candidates {
    size = @added_by(tonight + [project], may_split)
    if budget is some(limit) and size > limit { continue }
    picks.push("{size - @added_by(tonight, may_split)} {project.name}")
    tonight.push(project)
  }

  lines.push(@total_line("Ready", ready, may_split))
  lines.push(@total_line("Tonight", tonight, may_split))
  lines.extend(picks)
  arriving = if command == "run" { tonight } else { [] }
  for project in arriving { lines.push(@copy_project(project, may_split)) }

  var arguments = "{command} old new {named?.name else ""}"
  if budget is some(limit) { arguments.add(" --budget {limit}") }
  for project in skipped { arguments.add(" --skip {project.name}") }
  if may_split { arguments.add(" --split") }
  if @is_loose { arguments.add(" --loose") }
  result = run_command(arguments)

  // What follows a semicolon has tests of its own.
  expect result.stdout.lines().map(line => line.cut(';').0.words().list().join(" ")) == lines
  is_stuck = tonight.is_empty() and not candidates.is_empty()
  expect result.exit_code == if is_stuck or candidates != asked_for { 1 } else { 0 }

  for place in arriving.flat_map(project => places_in(project)) {
    if @copy_at(place) is some(made) { @inodes[made] = stat(:destination, place).inode }
  }

  for project in arriving { @expect_no_harm(project, may_split) }
  @expect_same_disk()
}

// These rules hold whatever the rest of the model says about a project that has just arrived.
fn Model.expect_no_harm(edit self, project: Project, may_split: Bool) {
  for place in places_in(project) {
    (original, made) = (on_disk(:source, place), on_disk(:destination, place))
    expect made?.contents == original?.contents and (made == original or @is_loose)
    if original is none { continue }

    // It only gets its own copy by --split if it shares its file with a name that's across, however
    // that name came by the file.
    earlier = @crossed[..@crossed.find(project) else panic("it has arrived")]
    copies = earlier
      .flat_map(other => places_in(other))
      .filter(other => on_disk(:destination, other) is not none)
    is_linked = copies.any(other => is_shared(:destination, place, other))
    across = copies.filter(other => on_disk(:source, other) is not none)
    expect is_linked or may_split or not across.any(other => is_shared(:source, place, other))

    // Its copy isn't one of another file's too.
    for other in across.filter(other => is_shared(:destination, place, other)) {
      expect is_shared(:source, place, other) or on_disk(:source, other)?.contents != made?.contents
    }

    at_source = @intact.filter(other => is_shared(:source, place, other))
    at_destination = @intact.filter(other => is_shared(:destination, place, other))
    expect at_destination.all(other => at_source.has(other))

    // Only --split starts another copy, and a group that it never parted is whole.
    file = @names[(:source, place)]
    if at_destination.is_empty() and not at_source.is_empty() {
      expect may_split or (is_linked and @parted.has(file))
      @parted.add(file)
    }

    expect at_destination == at_source or @parted.has(file)

    @intact.add(place)
  }
}

fn Model.expect_same_disk(self) {
  expect io.list_names("new")
    == [Text(".ferry")] + @crossed.map(project => Text(project.name)).sorted()
  for end in End.all {
    for place in all_places() {
      expect on_disk(end, place) == @names.get((end, place)).map(file => @files[file])
    }
  }

  for (end, place), file in @names {
    for (other_end, other), other_file in @names {
      expect stat(end, place).is_same_file(stat(other_end, other)) == (file == other_file)
    }
  }
}

pub fn Model.is_finished(self) -> Bool { @crossed.size == Project.all.size }
