import io
import system { FakeDisk, FileTime }
import ./links { out_of_reach }
import ./listing { Gap }

with Fs, Disk, FileInfo, FileControl = FakeDisk.new()

fn listed() -> Listing {
  top = Top.open("site")
  list(top, top.release_names())
}

// Describes each name as "release address inode's path".
fn Listing.lines(self) -> List<Text> {
  addresses = @addresses()
  @names.map(name => "{name.release} {addresses[name.address]} {@inodes[name.inode].path}")
}

test "each folder is a release, and each regular file in it has an address" {
  for path in ["site/a/x", "site/a/css/y", "site/b/x", "site/log"] { Fs.files[path] = [] }
  file_details.make_pipe("site/b/pipe", 0o600)
  expect listed().lines() == ["0 /css/y a/css/y", "0 /x a/x", "1 /x b/x"]
  expect listed().addresses() == ["/css/y", "/x"] and listed().gaps.is_empty()
}

test "hard links are one inode" {
  Fs.files["site/a/x"] = []
  io.make_folders("site/b")
  file_details.make_hard_link("site/a/x", "site/b/y")
  expect listed().lines() == ["0 /x a/x", "1 /y a/x"]
}

test "a folder that can't be listed is a gap, and the walk goes on" {
  for path in ["site/a/private/x", "site/a/z"] { Fs.files[path] = [] }
  file_details.chmod("site/a/private", 0)
  expect listed().lines() == ["0 /z a/z"]
  expect listed().gaps == [Gap { path: "a/private", reason: "access is denied" }]
}

test "links to files and folders are followed, even into another release" {
  for path in ["site/a/img/x", "site/b/y"] { Fs.files[path] = [] }
  file_details.make_symlink("../a/img", "site/b/img")
  file_details.make_symlink("/here/site/b/y", "site/b/z")
  file_details.make_symlink("gone", "site/b/dangling")
  file_details.make_symlink("y/gone", "site/b/below_a_file")
  expect listed().lines() == ["0 /img/x a/img/x", "1 /img/x a/img/x", "1 /y b/y", "1 /z b/y"]
  expect listed().gaps.is_empty()
}

test "a link that leads out or around is a gap" {
  for path in ["secret", "site/a/x"] { Fs.files[path] = [] }
  file_details.make_symlink(".", "site/a/again")
  file_details.make_symlink("loop", "site/a/loop")
  file_details.make_symlink("../../secret", "site/a/out")
  expect listed().lines() == ["0 /x a/x"]
  expect listed().gaps.map(gap => gap.path) == ["a/again", "a/loop", "a/out"]
}

test "a link to the top doesn't make the walk endless" {
  Fs.files["site/a/x"] = []
  file_details.make_symlink("..", "site/a/up")
  expect listed().lines() == ["0 /x a/x"]
  expect listed().gaps == [Gap { path: "a/up", reason: in_a_loop }]
}

test "a link is a release only if the log names it" {
  Fs.files["site/a/x"] = []
  file_details.make_symlink("a", "site/b")
  file_details.make_symlink("a", "site/current")
  file_details.make_symlink("/", "site/far")
  top = Top.open("site", ["b", "far"])
  releases = top.release_names()
  expect releases == ["a", "b", "far"]
  expect list(top, releases).lines() == ["0 /x a/x", "1 /x a/x"]
  expect list(top, releases).gaps == [Gap { path: "far", reason: out_of_reach }]
}

test "a root, or a release that's a link, can't go through a link that the log doesn't name" {
  Fs.files["site/a/public/x"] = []
  io.make_folders("site/c")
  file_details.make_symlink("a", "site/live")
  file_details.make_symlink("live", "site/b")
  file_details.make_symlink("/here/site/live/public", "site/c/public")
  listing = list(Top.open("site", ["b"]), ["a", "b", "c"], Scope { root: "public" })
  reason = "it goes through live, which may have led elsewhere"
  expect listing.lines() == ["0 /x a/public/x"]
  expect listing.gaps == ["b/public", "c/public"].map(path => Gap { path, reason })
}

test "a chain of links is followed as far as Linux follows one" {
  Fs.files["site/a/0"] = []
  site = io.Folder.open_to_edit("site")
  for n in 1..=41 { file_details.make_symlink_below(site, "a/{n}", "{n - 1}") }
  expect listed().names.size == 41 and listed().gaps.map(gap => gap.path) == ["a/41"]
}

// Lists a/x as it is, and then b/x, of which the disk says whatever `describe` makes of a/x.
fn listed_with(describe: fn(Metadata) -> Metadata?) -> Listing {
  Fs.files["site/a/x"] = []
  top = Top.open("site")
  first = file_details.metadata_in(top.folder, "a/x") else panic("a/x was just made")
  scope = Scope {}
  var walker = Walker { top, scope, loops: Loops(), listed: list(top, ["a"]) }
  place = Place { release: 1, address: "/x", path: "b/x", above: Frozen.of([]) }
  walker.add_entry(place, describe(first))
  walker.listed
}

test "a file that's gone by the time it's looked up is a gap" {
  expect listed_with(_ => none).gaps == [Gap { path: "b/x", reason: changed_meanwhile }]
}

test "a file of no known kind is a gap" {
  listing = listed_with(first => Metadata { ..first, kind: :unknown })
  expect listing.gaps.map(gap => gap.path) == ["b/x"]
}

test "an inode that isn't as it was first seen is a gap" {
  later = FileTime.from_seconds(2_000_000_000)
  listing = listed_with(
    first => each(
      Metadata { ..first, size: 1 },
      Metadata { ..first, modified: later },
      Metadata { ..first, changed: later },
    )
  )

  expect listing.lines() == ["0 /x a/x"]
  expect listing.gaps == [Gap { path: "b/x", reason: changed_meanwhile }]
}

test "files on two disks are two files, though they have one number" {
  listing = listed_with(first => Metadata { ..first, device: first.device + 1 })
  expect listing.lines() == ["0 /x a/x", "1 /x b/x"] and listing.gaps.is_empty()
}

test "a later walk shows which files came, went or changed" {
  for path in ["site/a/kept", "site/a/old", "site/a/x"] { Fs.files[path] = [] }
  first = listed()
  io.rename("site/a/old", "site/a/new")
  io.open_to_write("site/a/x").add("1")
  expect first.differences(listed())
    == ["a/old", "a/x", "a/new"].map(path => Gap { path, reason: changed_meanwhile })
}

test "a later walk shows a new release or a new gap, though the files are the same" {
  Fs.files["site/a/x"] = []
  first = listed()
  io.make_folders("site/b")
  expect first.differences(listed()) == [Gap { path: ".", reason: changed_meanwhile }]
  file_details.chmod("site/b", 0)
  expect first.differences(listed()) == [Gap { path: "b", reason: "access is denied" }]
}

test "what isn't surveyed may change between walks" {
  Fs.files["site/a/public/x"] = []
  scope = Scope { root: "public", skipped: ["/feed"] }
  first = list(Top.open("site"), ["a"], scope)
  for path in ["site/a/public/feed", "site/a/build.log"] { Fs.files[path] = [] }
  expect first.differences(list(Top.open("site"), ["a"], scope)).is_empty()
}

fn build_editions() {
  for path in ["site/a/en/x", "site/a/fr/x"] { Fs.files[path] = [] }
  file_details.make_symlink("../fr", "site/a/en/fr")
  file_details.make_symlink("../en", "site/a/fr/en")
}

test "each link of a loop is a gap, but a link into the loop is followed" {
  build_editions()
  file_details.make_symlink("en", "site/a/home")
  expect listed().addresses() == ["/en/x", "/fr/x", "/home/x"]
  expect Set.of(listed().gaps).keys()
    == ["a/en/fr", "a/fr/en"].map(path => Gap { path, reason: in_a_loop })
}

test "a loop is no gap if every way around it is skipped" {
  build_editions()
  listing = list(Top.open("site"), ["a"], Scope { skipped: ["/en/fr", "fr/en/fr/"] })
  expect listing.addresses() == ["/en/x", "/fr/en/x", "/fr/x"] and listing.gaps.is_empty()
  expect list(Top.open("site"), ["a"], Scope { skipped: ["/en/fr", "/fr/en/x"] }).gaps
    == [Gap { path: "a/en/fr", reason: in_a_loop }]
}

test "a chain of linked folders is walked as far as Linux follows it" {
  site = io.Folder.open_or_create("site")
  for n in 1..=45 {
    Fs.files["site/{n}/x"] = []
    file_details.make_symlink_below(site, "{n}/p", "../{n - 1}")
  }

  listing = list(Top.open("site"), ["45"])
  expect listing.addresses().reversed() == List.filled_by(41, n => "{"/p".repeat(n)}/x")
  expect listing.gaps.is_empty()
}
