import file_details
import io
import system { FakeDisk }

with Fs, Disk, FileInfo, FileControl = FakeDisk.new()

fn steps(project: Str) -> List<Text> {
  var seen = List<Text>()
  walk(io.Folder.open_to_read("store"), project, (found, path, _) => seen.push("{found} {path}"))
  seen
}

test "a folder comes before and after what's in it" {
  Fs.files["store/p/sub/a"] = []
  Fs.files["store/other/b"] = []
  expect steps("p")
    == ["folder p", "folder p/sub", "leaf(file) p/sub/a", "folder_end p/sub", "folder_end p"]
}

test "a link isn't followed, and a project may be one file" {
  Fs.files["store/p/a"] = []
  Fs.files["store/readme"] = []
  file_details.make_symlink("p", "store/alias")
  expect steps("alias") == ["leaf(symlink) alias"]
  expect steps("readme") == ["leaf(file) readme"]
}

test "no name in a large folder is missed" {
  for index in 0..3000 { Fs.files["store/p/{index}"] = [] }
  expect Set.of(steps("p")).size == 3002
}

test "a mount is refused" {
  Fs.files["store/p/mounted/a"] = []
  Fs.mount("store/p/mounted")
  expect steps("p") fails OtherFileSystem { path: "store/p/mounted" }
}

test "a project that's a mount itself is refused" {
  Fs.files["store/p/a"] = []
  Fs.mount("store/p")
  expect steps("p") fails OtherFileSystem { path: "store/p" }
}

test "a folder that's replaced as it's entered is noticed" {
  Fs.files["store/p/a"] = []
  Fs.files["store/q/b"] = []
  store = io.Folder.open_to_read("store")
  expect walk(store, "p", (found, _, _) => if found is :folder {
    io.rename("store/p", "store/was p")
    io.rename("store/q", "store/p")
  }) fails io.Error { reason: :changed, .. }
}

test "exploring goes on past a mount, and a folder that's locked or gone" {
  for name in ["first", "gone", "locked", "mounted", "last"] { Fs.files["store/p/{name}/a"] = [] }
  file_details.chmod("store/p/locked", 0)
  Fs.mount("store/p/mounted")

  var seen = List<Text>()
  explore(io.Folder.open_to_read("store"), "p", (path, sight) => match sight {
    :seen(:folder, _) => if path == "p/gone" { io.remove_tree("store/p/gone") }
    :seen(found, _) => if found is :leaf(_) { seen.push(path) }
    :failed(failure) => seen.push("{path} {failure.reason.name}")
    :mount => seen.push("{path} mount")
  })

  expect seen.sorted()
    == ["p/first/a", "p/gone missing", "p/last/a", "p/locked denied", "p/mounted mount"]
}
