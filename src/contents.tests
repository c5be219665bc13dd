import system { FakeDisk }
import ./fake_site { set_time }
import ./top_folder { Top }
import ./walk

with Fs, Disk, FileInfo, FileControl = FakeDisk.new()

fn top() -> io.Folder { io.Folder.open_to_read("site") }

fn listed() -> Listing {
  site = Top.open("site")
  walk.list(site, site.release_names())
}

test "files are told apart by their last byte, and times are cut to seconds" {
  padding = "x".repeat(200_000)
  for (name, last) in [("a/x", "1"), ("b/x", "2"), ("c/x", "1")] {
    Fs.files["site/{name}"] = concat([padding, last])
    set_time(name, 1, nanos: 500)
  }

  Identified { files, gaps, .. } = identify(top(), listed())
  expect files.map(file => (file.content.id, file.time)) == [(0, 1), (1, 1), (0, 1)]
  expect gaps.is_empty()
}

test "a file is read only if another could be mistaken for it" {
  for (name, text) in [("a/x", "1"), ("b/x", "22"), ("b/y", "3"), ("c/x", "44")] {
    Fs.files["site/{name}"] = copy text.bytes
  }

  file_details.make_hard_link("site/b/y", "site/c/y")
  expect find_rivals(listed()) == [false, true, false, true]
}

test "a file that can't be read is a gap, and is compared with nothing" {
  for name in ["a/x", "b/x"] { Fs.files["site/{name}"] = ['1'] }
  file_details.chmod("site/a/x", 0)
  Identified { files, gaps, .. } = identify(top(), listed())
  expect files.map(file => file.release) == [1]
  expect gaps == [Gap { path: "a/x", reason: "access is denied" }]
}

test "a rewrite after the listing is noticed, though it keeps the size and time" {
  for name in ["a/x", "b/x"] { Fs.files["site/{name}"] = ['1'] }
  set_time("b/x", 1, nanos: 500)
  before = listed()
  Fs.time += 1_000_000_000
  io.open_to_write("site/b/x").write_at(0, "2")
  set_time("b/x", 1, nanos: 500)
  expect identify(top(), before).gaps == [Gap { path: "b/x", reason: changed_meanwhile }]
}

test "a record has a file read only if an entry has its address and size" {
  for name in ["a/x", "a/y", "a/z"] { Fs.files["site/{name}"] = ['1'] }
  remembered = [("/x", 2), ("/y", 1), ("/gone", 1)].map(((address, size)) => Entry {
    address,
    size,
    time: 7,
    sha256: Digest { bytes: [0; 32] },
    seen: 7,
  })

  expect choose(listed(), remembered, Set()) == [false, true, false]
}
