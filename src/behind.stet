// Compares a project that has crossed with its copy.
import unix { Metadata }
import ./copying { Fidelity }
import ./migration { Migration }
import ./node
import ./pairing { Pairs }
import ./placed { Edited }
import ./walk

// A project is up to date if it has the same names at both ends, its folders are alike, and each of
// its other names leads to the copy that its file was paired with. `protect` is called for whatever
// catching up would drop or replace, that isn't ferry's own work.
pub fn is_behind(
  migration: Migration,
  pairs: Pairs,
  project: Str,
  fidelity: Fidelity,
  protect: fn(Edited),
) -> Bool {
  var differs = false, unmatched = 0
  walk.walk(migration.destination, project, (found, path, made) => {
    is_current = match found {
      :folder => is_current_folder(migration, path, fidelity)
      :leaf(_) => is_current_leaf(migration, pairs, path, made)
      :folder_end | :special => return
    }

    unmatched += 1
    if is_current { return }
    differs = true
    if pairs.placed.is_edited(path, made) {
      protect(Edited { path: migration.destination.name_of(path) })
    }
  })

  if differs { return true }

  // Each of the copy's names is at the source, so it's enough to count those.
  walk.walk(migration.source, project, (found, _, _) => {
    if found is :folder | :leaf(_) { unmatched -= 1 }
  })

  unmatched != 0
}

fn is_current_folder(migration: Migration, path: Str, fidelity: Fidelity) -> Bool {
  if node.look_up(migration.source, path)?.kind != :folder { return false }
  fidelity is :loose
    or node.are_folders_alike(
      copying.open_folder(migration.source, path),
      copying.open_folder(migration.destination, path),
    )
}

fn is_current_leaf(migration: Migration, pairs: Pairs, path: Str, made: Metadata) -> Bool {
  original = node.look_up_leaf(migration.source, path) else return false
  pairs.get(original.inode)?.made.inode == made.inode
}
