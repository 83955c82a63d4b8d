// The names that a walk found, sorted on disk by inode number, so that the names of one file come
// together as a group.
import bytes { Bytes }
import io
import unix { Metadata }
import ./node { Node }
import ./records
import ./sizing { Amount }
import ./sorter { Sorter }

// `project` is an index into the list of projects that were walked.
pub data Name { project: Int, path: Text, size: Amount }

Name is Bytes

// What a file counts for in a size.
pub fn counted_size(metadata: Metadata) -> Amount {
  if metadata.kind is :file { metadata.size } else { 0 }
}

pub fn add(edit names: Sorter, project: Int, path: Str, metadata: Metadata) {
  names.add(metadata.inode, bytes.encode(Name { project, path, size: counted_size(metadata) }))
}

// Stands at one group. A group may be too large for memory, so its names are read again each time.
pub type Groups { reader: records.Reader, inode: Int? = none, start: Size = 0 }

pub fn Groups.new(sorted_names: io.File) -> Groups {
  Groups { reader: records.Reader(sorted_names) }
}

// Moves to the next group, and returns its inode number.
pub fn Groups.next(edit self) -> Int? {
  if @inode is some(inode) {
    @reader.each_with_key(inode, _ => {})
  }

  @start = @reader.position
  @inode = @reader.key
  @inode
}

pub fn Groups.first_name(edit self) -> Name {
  @reader.seek(@start)
  bytes.try_decode<Name>(@reader.value()) else fail @reader.damaged()
}

// Opens the group's file by its first name. Fails if that no longer has the group's inode number.
pub fn Groups.open_first(edit self, source: io.Folder) -> Node {
  open_name(source, @first_name().path, @inode)
}

// The same, by any name that will do, since the first may be in a project that's still in use.
pub fn Groups.open_any(edit self, source: io.Folder) -> Node {
  @open_first(source) catch io.Error(failure) {
    inode = @inode
    var found: Node? = none
    @each_name(name => if found is none {
      found = open_name(source, name.path, inode) catch _ { none }
    })

    take found else fail failure
  }
}

fn open_name(source: io.Folder, path: Str, inode: Int?) -> Node {
  file = node.open(source, path) else fail source.error(path, :changed)
  if file.stamp.inode != inode { fail source.error(path, :changed) }
  file
}

// Calls `visit` with each name in the group, in the order that they were added.
pub fn Groups.each_name<E>(edit self, visit: fn(Name) fails E) {
  @reader.seek(@start)
  while @reader.key == @inode {
    visit(bytes.try_decode<Name>(@reader.value()) else fail @reader.damaged())
    @reader.advance()
  }
}

// Returns the projects that have a name in the group.
pub fn Groups.holders(edit self) -> List<Int> {
  var holders = List<Int>()
  @each_name(name => if holders.last() != name.project { holders.push(name.project) })
  holders
}
