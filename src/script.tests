import system { FileTime }
import ./deployments { History }
import ./samples { sample }

// Each release serves only /x, from a file that has the release's number.
fn survey_of(roots: [Text]) -> Survey {
  modified = FileTime.from_seconds(1)
  changed = FileTime.from_seconds(61, 5)
  releases = List.filled_by(roots.size, release => "r{release}")
  Survey {
    releases,
    roots,
    addresses: ["/x"],
    states: List.filled_by(roots.size, number => State {
      device: 8,
      number,
      size: 1,
      modified,
      changed,
    }),
    files: List.filled_by(roots.size, release => sample(release, "a", 1, inode: release)),
    history: History.of(releases, releases),
    gaps: [],
  }
}

test "each inode is touched once, after the checks, and its name is quoted" {
  surveyed = survey_of(["-r", "$(x) y", "r/public/"])
  changes = [(0, 7), (0, 7), (1, 7), (2, -1)].map(((inode, to)) => Change {
    file: surveyed.files[inode],
    to,
  })

  commands = "set_time @7 \\\n  ./-r/x \\\n  './$(x) y/x'\nset_time @-1 \\\n  ./r/public/x\n"
  expect write(changes, surveyed)
    == concat([preamble, check_commands(surveyed.files, surveyed), stop_if_stale, commands])
}

test "a long list is split among commands" {
  surveyed = survey_of(List.filled_by(201, release => "r/{release}"))
  script = write(surveyed.files.map(file => Change { file, to: 7 }), surveyed).utf8_lossy()
  (checks, some(settings)) = script.cut_text(stop_if_stale) else panic("the script can stop")
  expect checks.count("check \\") == 3 and checks.count("./r/") == 201
  expect settings.count("set_time @") == 3 and settings.count("./r/") == 201
}

test "a file's state is written as stat prints it" {
  state = State { ..survey_of(["r"]).states[0], number: -1 }
  expect stat_line(state) == "8 18446744073709551615 1 1 1970-01-01 00:01:01.000000005 +0000"
}
