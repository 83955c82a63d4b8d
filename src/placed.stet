// What ferry put under each name at the destination, which tells its copies from other people's
// work.
import bytes { Bytes }
import io
import unix { Metadata }
import ./identity { Version }
import ./index { Index, path_key }
import ./migration { Migration }
import ./node
import ./sorter { Sorter }
import ./walk

data Placement { path: Text, version: Version }

Placement is Bytes

pub type Placed { by_path: Index }

pub fn Placed.of(migration: Migration) -> Placed {
  var names = Sorter(migration.state, migration.memory)
  migration.each_placed_name((path, version) => {
    names.add(path_key(path), bytes.encode(Placement { path, version }))
  })

  Placed { by_path: Index(names.finish(), migration.memory) }
}

// It's `unknown` if ferry put nothing there, or an older ledger has lost what it was.
pub type Likeness = same | other | unknown

pub fn Placed.compare(self, path: Str, version: Version) -> Likeness {
  var likeness: Likeness = :unknown
  @by_path.each_with_key(path_key(path), value => {
    placement = bytes.try_decode<Placement>(value) else fail @by_path.damaged()
    if placement.path == path and likeness is not :same {
      likeness = if placement.version == version { :same } else { :other }
    }
  })

  likeness
}

// Whether `found` is a file, a symbolic link or a pipe that isn't as ferry put it at `path`.
pub fn Placed.is_edited(self, path: Str, found: Metadata) -> Bool {
  :leaf(kind) = walk.classify(found) else return false
  @compare(path, Version { kind, size: found.size, modified: found.modified }) is not :same
}

// Fails if the version of `project` at `old_top` has an edit that the one at `new_top` lacks.
pub fn Placed.check_none_dropped(
  self,
  destination: io.Folder,
  project: Str,
  old_top: Str,
  new_top: Str,
) {
  walk.walk(destination, old_top, (found, path, made) => if found is :leaf(_) {
    below = path.trim_prefix(old_top)
    is_kept =
      node.look_up(destination, "{new_top}{below}") is some(other) and other.is_same_file(made)
    if not is_kept and @is_edited("{project}{below}", made) {
      fail Edited { path: destination.name_of(path) }
    }
  })
}

pub data Edited { path: Text }

pub Edited is Shown {
  fn text(self) -> LogLine {
    "as far as the ledger shows, {@path} was made or edited at the destination"
  }
}
