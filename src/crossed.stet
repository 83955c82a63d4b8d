// What has become of the names that crossed, as things stand when a night begins. The ledger can't
// say, since a name may have gone to another file at either end.
import bytes { Bytes }
import ./index { Index }
import ./rivals { Rivals }
import ./walk { project_of }

// What the destination has for a name in a crossed project.
pub type Counterpart =
  // It has the file with the number `made`. The one at the source has `links` names in all.
  | found(made: Int, links: Int)
  | unreadable  // It can't be looked at there, so it's taken to have crossed.
  | missing     // It crossed, and is gone from there.
  | irrelevant  // It isn't there, and either never crossed or is its file's only name.

pub data Name { path: Text, counterpart: Counterpart }

pub Name is Bytes

fn Name.has_crossed(self) -> Bool { @counterpart is not :irrelevant }

pub type Crossed {
  names: Index,                   // by the source's inode numbers, with the latest project's first
  repeated: Set<Text>,            // the crossed projects that were named to be copied again
  pub readonly unread: LogLine?,  // why some names may be left out
  pub readonly rivals: Rivals,
}

pub fn Crossed.new(
  take names: Index,
  take repeated: Set<Text>,
  take unread: LogLine?,
  take rivals: Rivals,
) -> Crossed {
  Crossed { names, repeated, unread, rivals }
}

fn Crossed.name_from(self, value: [u8]) -> Name {
  bytes.try_decode<Name>(value) else fail @names.damaged()
}

// Calls `visit` with each crossed name that this number had at the source.
pub fn Crossed.each_name<E>(self, inode: Int, visit: fn(Str) fails E) {
  @names.each_with_key(inode, value => {
    name = @name_from(value)
    if name.has_crossed() { visit(name.path) }
  })
}

// Calls `visit` with each crossed name in these projects, in the order of its inode number.
pub fn Crossed.each_name_in<E>(self, projects: Set<Text>, visit: fn(Int, Str) fails E) {
  if projects.is_empty() { return }
  @names.each((inode, value) => {
    name = @name_from(value)
    if name.has_crossed() and projects.has(project_of(name.path)) { visit(inode, name.path) }
  })
}

// Calls `visit` with a crossed name of each file that has other names too, in the order of its
// number.
pub fn Crossed.each_partly_crossed<E>(self, visit: fn(Int, Str) fails E) {
  var file: (Int, Name)? = none, uncrossed = 0
  @names.each((inode, value) => {
    name = @name_from(value)
    :found(_, links) = name.counterpart else return
    if file?.0 != inode {
      if uncrossed > 0 and file is some((last, first)) { visit(last, first.path) }
      uncrossed = links
      file = (inode, name)
    }

    uncrossed -= 1
  })

  if uncrossed > 0 and file is some((last, first)) { visit(last, first.path) }
}

pub fn Crossed.is_repeated(self, path: Str) -> Bool { @repeated.has(project_of(path)) }

pub fn Crossed.has_name_for(self, inode: Int) -> Bool {
  var has_name = false
  @each_name(inode, _ => { has_name = true })
  has_name
}
