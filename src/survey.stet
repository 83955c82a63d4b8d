// Finds the bytes that the remaining projects have yet to bring across, and which of them share
// each.
import bytes { Bytes }
import error
import io
import ./inventory { Groups }
import ./migration { Migration }
import ./records
import ./sizing { Share, Tally }
import ./sorter { Sorter }
import ./walk

pub data Project {
  name: Text,
  full_size: Int = 0,     // what it would take if it shared nothing with other projects
  is_held: Bool = false,  // it can't be copied as things are
}

pub type Survey { pub readonly projects: List<Project>, shares: io.File }

fn hold(edit project: Project, reason: LogLine) {
  Log.line("ferry: {project.name} is held: {reason}")
  project.is_held = true
}

pub fn Survey.of(migration: Migration, remaining: [Text]) -> Survey {
  var projects = remaining.map(name => Project { name })
  for edit project in projects {
    if migration.destination.exists(project.name) {
      hold(edit project, "something else has its name at the destination")
    }
  }

  names = list_names(migration, edit projects)

  var groups = Groups(names), shares = ShareWriter(migration), store_size = 0
  while groups.next() is not none {
    size = groups.first_name().size
    var holders = List<Int>()
    groups.each_name(name => if holders.last() != name.project { holders.push(name.project) })

    // No other sum of sizes is larger than this one.
    store_size =
      store_size.checked_add(size) else fail error.other("the store's size is over 8 EiB")
    for project in holders { projects[project].full_size += size }
    shares.add(holders, size)
  }

  Survey { projects, shares: shares.finish() }
}

// Returns the names in all the projects, sorted by inode number and then by project.
fn list_names(migration: Migration, edit projects: [Project]) -> io.File {
  var names = Sorter(migration.state, migration.memory)
  for index, edit project in projects {
    walk.walk(migration.source, project.name, (found, path, metadata) => {
      if found is :leaf(_) {
        // Trouble with the scratch file is no fault of this project's, so it ends the survey.
        inventory.add(edit names, index, path, metadata) catch e { fail e.error() }
      }
    }) catch e {
      match e {
        io.Error(reason) => hold(edit project, "{reason}")
        walk.OtherFileSystem(reason) => hold(edit project, "{reason}")
        error.Error(reason) => fail reason
      }
    }
  }

  names.finish()
}

// Counts every share toward an installment of these projects.
pub fn Survey.tally(self, installment: Set<Int>) -> Tally {
  var tally = Tally(installment, @projects.size), reader = records.Reader(@shares)
  while reader.key is not none {
    (holders, size) = bytes.try_decode<(List<Int>, Int)>(reader.value()) else fail reader.damaged()
    tally.count(Share { size, holders: Set.of(holders) })
    reader.advance()
  }

  tally
}

// Writes the shares to disk. They're read once for each project that joins an installment, so the
// files that have the same holders are added together first, as far as memory allows.
type ShareWriter {
  out: records.Writer,
  memory: Size,
  pending: Map<List<Int>, Int> = Map(),
  pending_cost: Int = 0,
}

fn ShareWriter.new(migration: Migration) -> ShareWriter {
  out = records.Writer(records.scratch_file(migration.state))
  ShareWriter { out, memory: migration.memory / 2 }
}

fn ShareWriter.add(edit self, holders: List<Int>, size: Size) {
  if not @pending.has(holders) { @pending_cost += 160 + 8 * holders.size }
  @pending.get_or_insert(holders, 0) += size
  if @pending_cost >= @memory { @flush() }
}

fn ShareWriter.flush(edit self) {
  for holders, size in @pending { @out.add(0, bytes.encode((holders, size))) }
  @pending.clear()
  @pending_cost = 0
}

fn ShareWriter.finish(take self) -> io.File {
  @flush()
  (take @out).finish()
}
