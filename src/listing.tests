import system { FakeDisk }

with Fs, Disk, FileInfo, FileControl = FakeDisk.new()

fn listed() -> Listing {
  top = io.Folder.open_to_read("site")
  list(top, release_names(top))
}

// Describes each name as "release address inode's path".
fn Listing.lines(self) -> List<Text> {
  addresses = @addresses()
  @names.map(name => "{name.release} {addresses[name.address]} {@inodes[name.inode].path}")
}

test "each folder is a release, and each regular file in it has an address" {
  for path in ["site/a/x", "site/a/css/y", "site/b/x", "site/log"] { Fs.files[path] = [] }
  file_details.make_pipe("site/b/pipe", 0o600)
  expect listed().lines() == ["0 /css/y a/css/y", "0 /x a/x", "1 /x b/x"]
  expect listed().addresses() == ["/css/y", "/x"] and listed().gaps.is_empty()
}

test "hard links are one inode" {
  Fs.files["site/a/x"] = []
  io.make_folders("site/b")
  file_details.make_hard_link("site/a/x", "site/b/y")
  expect listed().lines() == ["0 /x a/x", "1 /y a/x"]
}

test "a folder that can't be listed is a gap, and the walk goes on" {
  for path in ["site/a/private/x", "site/a/z"] { Fs.files[path] = [] }
  file_details.chmod("site/a/private", 0)
  expect listed().lines() == ["0 /z a/z"]
  expect listed().gaps == [Gap { path: "a/private", reason: "access is denied" }]
}
