import file_details
import io
import system { FakeDisk }
import ./deployments
import ./fake_site { in_site }
import ./request { Refusal }
import ./walk { Scope }

with Fs, Disk, FileInfo, FileControl = FakeDisk.new()

fn build_site() {
  for path in ["site/a/d/x", "site/b/d/x", "site/b/y"] { Fs.files[path] = copy path.bytes }
  file_details.make_symlink("../b/y", "site/a/y")
  file_details.make_symlink("d", "site/b/e")
}

fn gather_site(log: [u8], ignored: [Text] = [], skipped: [Text] = []) -> Survey {
  gather("site", Request { log: deployments.parse(log), ignored, scope: Scope { skipped } })
}

test "a log has to end with a release that's retained" {
  build_site()
  expect gather_site("# nothing yet\n") fails Refusal.empty_log
  expect gather_site("a\nd\n") fails Refusal.live_release_missing("d")
}

test "a log of any bytes is read or refused" (log: List<u8>) {
  for release in ["a", "b", "c"] { Fs.files["site/{release}/x"] = [] }
  whole = concat([log, "\nc"])
  if deployments.parse(log).names.any(name => name.has('/')) {
    expect gather_site(whole) fails Refusal.slash_in_name(_)
  } else {
    surveyed = gather_site(whole)
    expect surveyed.releases[surveyed.history.live()] == "c"
  }
}

test "whichever call to the disk fails, the survey is right or says that it isn't" {
  build_site()
  whole = gather_site("a\nb")
  expect whole.files.size == 5 and whole.gaps.is_empty()

  failing_call = each(0..=300)
  Fs.failing_calls = [failing_call]
  surveyed = gather_site("a\nb") catch io.Error(_) { return }
  expect surveyed == whole or not surveyed.gaps.is_empty()
  if failing_call == 300 { expect not Fs.failing_calls.is_empty() }  // Every call has had its turn.
}

test "whichever call to the disk fails, a link through current doesn't pass" {
  Fs.files["site/a/x"] = []
  file_details.make_symlink("a", "site/current")
  file_details.make_symlink("/here/site/current/x", "site/a/hop")
  file_details.make_symlink("hop", "site/a/latest")
  failing_call = each(0..=100)
  Fs.failing_calls = [failing_call]
  surveyed = gather_site("a", skipped: ["/hop"]) catch io.Error(_) { return }
  expect not surveyed.gaps.is_empty() and not surveyed.addresses.has("/latest")
  if failing_call == 100 { expect not Fs.failing_calls.is_empty() }  // Every call has had its turn.
}

test "releases come in the order that they first went live" {
  for release in ["a", "r10", "r9"] { Fs.files["site/{release}/x"] = [] }
  expect gather_site("r9\nr10\nr9").releases == ["r9", "r10", "a"]
}

// Renames something just before one of the survey's lookups, as a deployment or a cleanup might.
locked type Meddler { from: Path, to: Path, lookups_left: Int }

Meddler is FileInfo {
  fn stat(edit self, at: system.At, follow: Bool) -> FileInfo.stat {
    if @lookups_left == 0 { _ = Fs.rename(:path(@from), :path(@to)) }
    @lookups_left -= 1
    FileInfo.stat(at, follow)
  }

  forward stat_of, id_of, open_parent, read_folder, read_names, read_link_in, disk_space
  forward get_attribute, read_attributes, check_access, has_writer_in, real_path_of
  forward take_cause, forget_causes, are_new_files_private
}

test "if the site changes midway, the survey is of the site before or after, or says that it isn't" {
  build_site()
  for path in ["site/next/y", "site/common"] { Fs.files[path] = [] }
  file_details.make_symlink("../common", "site/next/z")
  file_details.make_symlink("b/y", "site/spare")
  before = gather_site("a\nb")
  turn = each(0..=100)
  var meddler = each(
    Meddler { from: "site/a", to: "site/c", lookups_left: turn },
    Meddler { from: "site/next", to: "site/c", lookups_left: turn },
    Meddler { from: "site/a/d", to: "site/a/c", lookups_left: turn },
    Meddler { from: "site/a/d/x", to: "site/a/d/w", lookups_left: turn },
    Meddler { from: "site/a/y", to: "site/a/z", lookups_left: turn },
    Meddler { from: "site/spare", to: "site/common", lookups_left: turn },
  )
  surveyed = with FileInfo = edit meddler { gather_site("a\nb") }
  after = gather_site("a\nb")
  expect surveyed == before or surveyed == after or not surveyed.gaps.is_empty()
  if turn == 0 { expect after != before }
  if turn == 100 { expect after == before }  // Every lookup has had its turn.
}

test "a release that's renamed before it's looked up is a gap" {
  build_site()

  // What "0" was can't be known once it has gone, so a plain file has to count too.
  Fs.files[each("site/0/x", "site/0")] = []
  var meddler = Meddler { from: "site/0", to: "site/c", lookups_left: 0 }
  surveyed = with FileInfo = edit meddler { gather_site("a\nb") }
  expect surveyed.gaps == [Gap { path: "0", reason: "no such file or folder" }]
}

test "a build that's renamed midway does no harm, if a star matches both names" {
  build_site()
  before = gather_site("a\nb")
  Fs.files["site/tmp.1/x"] = []
  turn = each(0..=100)
  var meddler = Meddler { from: "site/tmp.1", to: "site/tmp.2", lookups_left: turn }
  surveyed = with FileInfo = edit meddler { gather_site("a\nb", ["tmp.*"]) }
  expect surveyed == before
  if turn == 100 { expect meddler.lookups_left >= 0 }  // Every lookup has had its turn.
}

test "a star can't hide a logged release that comes back midway" {
  build_site()
  Fs.files["site/tmp.1/x"] = []
  var meddler = Meddler { from: "site/tmp.1", to: "site/tmp.2", lookups_left: 0 }
  with FileInfo = edit meddler {
    expect gather_site("tmp.2\nb", ["tmp.*"]) fails Refusal.logged_ignored("tmp.2")
  }
}

test "a file that moves into a folder that has been walked isn't lost" {
  for path in ["site/a/d/x", "site/a/e/y"] { Fs.files[path] = [] }
  var meddler = Meddler { from: "site/a/e/y", to: "site/a/d/y", lookups_left: each(0..20) }
  surveyed = with FileInfo = edit meddler { gather_site("a") }
  expect surveyed.files.size == 2 or not surveyed.gaps.is_empty()
}

test "whatever moves anywhere at any point, a complete survey is of the site before or after" {
  build_site()
  Fs.files["site/b/z/x"] = []
  before = gather_site("b")
  from = each("a", "a/d", "a/d/x", "a/y", "b/d", "b/d/x", "b/e", "b/y", "b/z", "b/z/x")
  to = each("c", "a/c", "a/d/x", "b/d/c", "b/y", "b/z/c")
  turn = each(0..=70)
  var meddler = Meddler { from: in_site(from), to: in_site(to), lookups_left: turn }
  surveyed = with FileInfo = edit meddler { gather_site("b") }
  after = gather_site("b")
  expect surveyed == before or surveyed == after or not surveyed.gaps.is_empty()

  // Every lookup has had its turn, and a site that's left alone has no gap.
  if turn == 70 {
    expect meddler.lookups_left >= 0 and surveyed.gaps.is_empty()
  }
}
