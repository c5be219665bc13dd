// Writes the proposal as a shell script, for the owner to read and run.
import shlex
import system
import ./analysis { Change }
import ./listing { State }
import ./site { File, Time }
import ./survey { Survey }
import ./time_text { show_time }

// The longest path that Linux takes in one call.
const max_path_bytes = 4095

// With paths of that length, this keeps a command well under the kernel's limit on arguments.
const paths_per_command = 100

const preamble = """
  #!/bin/sh
  # Sets the proposed times, unless a file at one of their addresses has changed since the survey.
  # Run it once, on the folder that was surveyed.
  set -eu
  CDPATH= cd -P -- "$\{1:?name the releases folder}"
  IFS='
  '
  is_stale=false

  # Prints a line for the file that each path leads to: its device, inode, size and time, and when
  # it last changed. Only the kernel sets that, so it shows a rewrite that keeps the rest.
  states() \{ TZ=UTC0 stat -L -c '%d %i %s %Y %z' "$@"; }

  refuse() \{ printf '%s has changed since the survey\\n' "$1" >&2; }

  # Sets `located` to a path by which Linux can open a file, or fails if there's no file. Linux
  # gives up on a path with too many links, but realpath doesn't. The dot keeps a final newline.
  locate() \{
    located=$1
    [ -e "$1" ] || \{ real=$(realpath -e -q "$1" && echo .) && located=$\{real%??}; }
  }

  # Takes a function and some paths, and calls it on their located ones. This is the slow way.
  with_located() \{
    action=$1
    shift
    for path do
      locate "$path" || true
      shift
      set -- "$@" "$located"
    done
    "$action" "$@"
  }

  # Takes the lines that the survey saw and then their paths, and names each file that differs.
  check() \{
    surveyed=$1
    shift
    found=$(states "$@" 2> /dev/null) || found=$(with_located states "$@")
    if [ "$found" = "$surveyed" ]; then return 0; fi
    echo "$found" | for wanted in $surveyed; do
      locate "$1" && read -r state && [ "$state" = "$wanted" ] || refuse "$1"
      shift
    done
    return 1
  }

  # touch succeeds even if the disk rounds the time or can't hold it, so the time is read back.
  store() \{ touch -c -m -d "$wanted" "$@" && stored=$(stat -L -c @%Y "$@"); }

  set_time() \{
    wanted=$1
    shift
    store "$@" 2> /dev/null || with_located store "$@"
    for each in $stored; do
      [ "$each" = "$wanted" ] || \{ echo "the disk stored the time $wanted as $each" >&2; exit 1; }
    done
  }


  """

const stop_if_stale = """
  if $is_stale; then
    echo 'no time was set: survey again, and run the new script' >&2
    exit 1
  fi


  """

// A file is checked and set by the path that its release serves it from, links and all, so that
// what's set is what was checked. The result is bytes, since a file's name needn't be UTF-8.
pub fn write(changes: [Change], surveyed: Survey) -> List<u8> {
  // Each file that any release has at an address where a time changes is checked, and no other.
  claim last check_commands(checked, _) returned _ and every file: File {
    checked.has(file)
      == (surveyed.files.has(file) and changes.any(change => change.file.address == file.address))
  }

  addresses = Set.of(changes.map(change => change.file.address))
  var script = Text(preamble)
  script.add(check_commands(surveyed.files.filter(file => addresses.has(file.address)), surveyed))
  script.add(stop_if_stale)
  script.add(set_commands(changes, surveyed))
  system.raw_name_bytes(script)
}

fn check_commands(files: [File], surveyed: Survey) -> Text {
  var commands = ""
  for batch in files.chunks(paths_per_command) {
    var states = List<State>(), paths = List<Text>()
    for file in batch {
      (state, path) = (surveyed.states[file.inode], "./{surveyed.path_of(file)}")
      if path.size <= max_path_bytes {
        states.push(state)
        paths.push(path)
      } else {
        found = from_its_folder(path, name => "states {shlex.quote(name)}")
        commands.add("if [ \"$( {found} )\" != '{stat_line(state)}' ]; then\n")
        commands.add("  refuse {shlex.quote(path)}\n  is_stale=true\nfi\n")
      }
    }

    if not paths.is_empty() {
      lines = states.map(stat_line).join("\n")
      commands.add("check \\\n'{lines}'{arguments(paths)} || is_stale=true\n")
    }
  }

  commands
}

// The line that the script's `states` prints for a file.
fn stat_line(state: State) -> Text {
  // The kernel's numbers are unsigned, and some disks use all 64 bits.
  identity = "{u64.wrap(state.device)} {u64.wrap(state.number)}"
  second = show_time(state.changed.seconds).replace("T", " ").replace("Z", "")
  changed = "{second}.{state.changed.subsecond_nanos.zero_pad(9)} +0000"
  "{identity} {state.size} {state.modified.seconds} {changed}"
}

fn set_commands(changes: [Change], surveyed: Survey) -> Text {
  var commands = ""
  for time, group in changes.group_by(change => change.to) {
    by_inode = Map.of(group, change => (change.file.inode, change.file))
    paths = by_inode.map((_, file) => "./{surveyed.path_of(file)}")
    for batch in paths.filter(path => path.size <= max_path_bytes).chunks(paths_per_command) {
      commands.add("{set_time(time, batch)}\n")
    }

    for path in paths.filter(path => path.size > max_path_bytes) {
      commands.add("{from_its_folder(path, name => set_time(time, [name]))}\n")
    }
  }

  commands
}

fn set_time(time: Time, paths: [Text]) -> Text { "set_time @{time}{arguments(paths)}" }

fn arguments(paths: [Text]) -> Text { paths.map(path => " \\\n  {shlex.quote(path)}").join("") }

// Goes down a folder at a time, in a subshell so that later commands still start from the top.
fn from_its_folder(path: Str, command: fn(Text) -> Text) -> Text {
  names = path.split('/').map(name => "./{name}")
  descent = names[1..names.size - 1].map(folder => "cd -P {shlex.quote(folder)} || exit\n")
  "(\n{descent.join("")}{command(names[names.size - 1])}\n)"
}
