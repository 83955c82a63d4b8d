// The words and tables that the operator reads.
import printf
import ./survey { Installment, Project }
import ./transfer { Counts }

// A project's name, made safe for a terminal.
pub fn shown(name: Str) -> Text { printf.replace_control_chars(name) }

pub fn size(bytes: Int) -> Text {
  exact = bytes.with_noun("byte", "bytes")
  if bytes < 1024 { exact } else { "{exact} ({printf.format_size(bytes, :binary)})" }
}

fn row(added: Str, full_size: Str, project: Str) -> Text {
  "{added.pad_start(16)} {full_size.pad_start(16)}  {shown(project)}\n"
}

fn label(project: Project) -> Text {
  if project.progress is :behind { "{project.name} (behind)" } else { project.name }
}

// `added` has what each project would add if it were the next to be copied.
pub fn remaining(projects: [Project], skipped: Set<Text>, added: [Int], together: Int) -> Text {
  var rows = Map<Text, Text>()
  for name in skipped { rows[name] = row("skipped", "-", name) }
  for index, project in projects {
    if not project.is_listed() { continue }
    rows[project.name] = if project.is_held {
      row("held", "-", project.name)
    } else {
      row("{added[index]}", "{project.full_size}", label(project))
    }
  }

  var text = row("ADDS", "FULL SIZE", "PROJECT")
  for name in rows.keys().sorted() { text.add(rows[name]) }

  ready = projects.count(project => project.is_listed() and not project.is_held)
  text + "Ready: {ready.with_noun("project", "projects")}, adding {size(together)}\n"
}

pub fn installment(projects: [Project], chosen: Installment) -> Text {
  var text =
    "Tonight: {chosen.picks.size.with_noun("project", "projects")}, adding {size(chosen.size)}\n"
  for pick in chosen.picks {
    text.add(row("{pick.adds}", "", label(projects[pick.project])))
  }

  text
}

fn totals(counts: Counts) -> Text {
  text = "added {size(counts.added_bytes)} in {counts.copied.with_noun("file", "files")}"
  text + ", and linked {counts.linked.with_commas()} to earlier copies"
}

fn metadata_ending(counts: Counts) -> Text {
  if counts.inexact == 0 { return "" }
  "; {counts.inexact.with_commas()} without all their metadata"
}

pub fn updated(project: Str, counts: Counts, kept: Str) -> Text {
  "Updated {shown(project)}: {totals(counts)}{metadata_ending(counts)}\n"
    + "Kept the old {shown(project)} as {shown(kept)}\n"
}

pub fn copied(project: Str, counts: Counts) -> Text {
  var text = "Copied {shown(project)}: {totals(counts)}"
  if counts.reused > 0 {
    text.add("; {counts.reused.with_commas()} had a reused inode number")
  }

  if counts.copied_again > 0 {
    text.add("; {counts.copied_again.with_commas()} crossed a second time")
  }

  "{text}{metadata_ending(counts)}\n"
}
