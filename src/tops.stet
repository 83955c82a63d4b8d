// Tells a project that has crossed from another that has taken its name at the source.
import file_details
import io
import ./copying
import ./identity { Kind }
import ./node
import ./walk

// Identifies what has a name at the top of the store. `kind` is none for a folder.
pub data Top { kind: Kind?, inode: Int, born: Int? }

pub fn identify(source: io.Folder, project: Str) -> Top? {
  metadata = try file_details.metadata_in(source, project)
  kind: Kind? = match walk.classify(metadata) {
    :folder | :folder_end => none
    :leaf(leaf) => leaf
    :special => return none
  }

  var top = Top { kind, inode: metadata.inode, born: none }
  {
    if kind is none { top.born = birth_time(copying.open_folder(source, project)) }
    if kind is some(:file) { top.born = birth_time(source.open(project)) }
  } catch io.Error { reason: :denied, .. } {}  // A project may be locked once it's across.

  top
}

fn birth_time(file: io.File) -> Int? {
  node.birth_time(file.handle) catch reason { fail file.error(reason) }
}

fn Top.may_be(self, other: Top) -> Bool {
  (@kind, @inode) == (other.kind, other.inode)
    and (@born is none or other.born is none or @born == other.born)
}

pub fn is_replaced(source: io.Folder, project: Str, crossed: Top) -> Bool {
  identify(source, project) is some(now) and not now.may_be(crossed)
}

pub data Replaced { file: Text }

pub Replaced is Shown {
  fn text(self) -> LogLine {
    "another project crossed under that name, and {@file} isn't across"
  }
}

// Fails if the project isn't the one that `crossed`, and has a file that the destination lacks. A
// replacement that passes isn't recorded, since it may be a new project that's still empty.
pub fn check_not_replaced(source: io.Folder, destination: io.Folder, project: Str, crossed: Top) {
  if not is_replaced(source, project, crossed) { return }

  walk.walk(source, project, (found, path, original) => if found is :leaf(_) {
    is_across = node.look_up(destination, path) is some(made)
      and (made.kind, made.size, made.modified) == (original.kind, original.size, original.modified)
    if not is_across { fail Replaced { file: source.name_of(path) } }
  })
}
