import file_details
import io
import system { FakeDisk }

with Fs, Disk, FileInfo, FileControl = FakeDisk.new()

fn build_site() {
  for path in ["site/a/d/x", "site/b/d/x", "site/b/y"] { Fs.files[path] = copy path.bytes }
  file_details.make_symlink("../b/y", "site/a/y")
  file_details.make_symlink("d", "site/b/e")
}

test "whichever call to the disk fails, the survey is right or says that it isn't" {
  build_site()
  whole = gather("site", "a\nb", Scope {})
  expect whole.files.size == 5 and whole.gaps.is_empty()

  failing_call = each(0..=150)
  Fs.failing_calls = [failing_call]
  surveyed = gather("site", "a\nb", Scope {}) catch io.Error(_) { return }
  expect surveyed == whole or not surveyed.gaps.is_empty()
  if failing_call == 150 { expect not Fs.failing_calls.is_empty() }  // Every call has had its turn.
}

test "releases come in the order that they first went live" {
  for release in ["a", "r10", "r9"] { Fs.files["site/{release}/x"] = [] }
  expect gather("site", "r9\nr10\nr9", Scope {}).releases == ["r9", "r10", "a"]
}
