// Writes the proposal as a shell script, for the owner to read and run.
import shlex
import system
import ./analysis { Change }
import ./listing { State }
import ./script_paths { Target, Targets, from_its_folder, locate_functions }
import ./site { File, Time }
import ./survey { Survey }
import ./time_text { show_time }

// Even with the longest paths, this keeps a command well under the kernel's limit on arguments.
const paths_per_command = 100

const opening = """
  #!/bin/sh
  # Sets the proposed times, unless a file at one of their addresses has changed since the survey.
  # Run it once, on the folder that was surveyed.
  set -eu
  CDPATH= cd -P -- "$\{1:?name the releases folder}"
  IFS='
  '
  is_stale=false

  # Prints a line for the file that each path leads to: its device, inode, size and time, and when
  # it last changed. Only the kernel sets that, so it shows a rewrite that keeps the rest.
  states() \{ TZ=UTC0 stat -L -c '%d %i %s %Y %z' "$@"; }

  refuse() \{ printf '%s has changed since the survey\\n' "$1" >&2; }


  """

// `check` pairs each path with the next line of `found`. But `stat` prints no line for a missing
// file, so `locate` has to succeed before `read` runs, or every later file would get the wrong
// line. Its `wanted` is in a pipeline's subshell, and has nothing to do with that of `set_time`.
const check_function = """
  # Takes the lines that the survey saw and then their paths, and names each file that differs.
  check() \{
    surveyed=$1
    shift
    found=$(states "$@" 2> /dev/null) || found=$(with_located states "$@")
    if [ "$found" = "$surveyed" ]; then return 0; fi
    echo "$found" | for wanted in $surveyed; do
      locate "$1" && read -r state && [ "$state" = "$wanted" ] || refuse "$1"
      shift
    done
    return 1
  }


  """

// `store` takes the time in the global `wanted`, because `with_located` treats all of its action's
// arguments as paths. It leaves the times that it read back in the global `stored`, so that a
// second try replaces whatever the first one read, where printing them would add to it.
const set_functions = """
  # touch succeeds even if the disk rounds the time or can't hold it, so the time is read back.
  store() \{ touch -c -m -d "$wanted" "$@" && stored=$(stat -L -c @%Y "$@"); }

  set_time() \{
    wanted=$1
    shift
    store "$@" 2> /dev/null || with_located store "$@"
    for each in $stored; do
      [ "$each" = "$wanted" ] || \{ echo "the disk stored the time $wanted as $each" >&2; exit 1; }
    done
  }


  """

const preamble = opening + locate_functions + check_function + set_functions

const stop_if_stale = """
  if $is_stale; then
    echo 'no time was set: survey again, and run the new script' >&2
    exit 1
  fi


  """

// A file is checked and set by the path that its release serves it from, links and all, so that
// what's set is what was checked. The result is bytes, since a file's name needn't be UTF-8.
pub fn write(changes: [Change], surveyed: Survey) -> List<u8> {
  // Each file that any release has at an address where a time changes is checked, and no other.
  claim last check_commands(checked, _) returned _ and every file: File {
    checked.has(file)
      == (surveyed.files.has(file) and changes.any(change => change.file.address == file.address))
  }

  addresses = Set.of(changes.map(change => change.file.address))
  var script = Text(preamble)
  script.add(check_commands(surveyed.files.filter(file => addresses.has(file.address)), surveyed))
  script.add(stop_if_stale)
  script.add(set_commands(changes, surveyed))
  system.raw_name_bytes(script)
}

fn check_commands(files: [File], surveyed: Survey) -> Text {
  var commands = ""
  for batch in files.chunks(paths_per_command) {
    Targets { short, long } = Targets.of(batch, surveyed)
    for target in long { commands.add(check_long(target, surveyed.states)) }
    if not short.is_empty() { commands.add(check_short(short, surveyed.states)) }
  }

  commands
}

fn check_short(targets: [Target], states: [State]) -> Text {
  lines = targets.map(target => stat_line(states[target.inode])).join("\n")
  "check \\\n'{lines}'{arguments(targets)} || is_stale=true\n"
}

fn check_long(target: Target, states: [State]) -> Text {
  found = from_its_folder(target, nearby => "states {shlex.quote(nearby.path)}")
  """
    if [ "$( {found} )" != '{stat_line(states[target.inode])}' ]; then
      refuse {shlex.quote(target.path)}
      is_stale=true
    fi

    """
}

// The line that the script's `states` prints for a file.
fn stat_line(state: State) -> Text {
  // The kernel's numbers are unsigned, and some disks use all 64 bits.
  identity = "{u64.wrap(state.device)} {u64.wrap(state.number)}"
  second = show_time(state.changed.seconds).replace("T", " ").replace("Z", "")
  changed = "{second}.{state.changed.subsecond_nanos.zero_pad(9)} +0000"
  "{identity} {state.size} {state.modified.seconds} {changed}"
}

fn set_commands(changes: [Change], surveyed: Survey) -> Text {
  var commands = ""
  for time, group in changes.group_by(change => change.to) {
    by_inode = Map.of(group, change => (change.file.inode, change.file))
    Targets { short, long } = Targets.of(by_inode.values(), surveyed)
    for batch in short.chunks(paths_per_command) { commands.add("{set_time(time, batch)}\n") }
    for target in long {
      commands.add("{from_its_folder(target, nearby => set_time(time, [nearby]))}\n")
    }
  }

  commands
}

fn set_time(time: Time, targets: [Target]) -> Text { "set_time @{time}{arguments(targets)}" }

fn arguments(targets: [Target]) -> Text {
  targets.map(target => " \\\n  {shlex.quote(target.path)}").join("")
}
