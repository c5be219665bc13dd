// How a script reaches a file. The survey goes a name at a time, so it finds files by paths that
// Linux won't open whole. There are two kinds, and each needs its own way around.
//
// - A path that's too long is known when the script is written. `Targets.of` sets it apart, and
//   `from_its_folder` gives it a command of its own.
// - A path with too many links only shows when the script runs, since the survey can't count the
//   links on the way to RELEASES. So a command on short paths that fails is tried again through
//   `with_located`. That's no help to a long path, whose real path may be just as long.
import shlex
import ./site { File }
import ./survey { Survey }

// The longest path that Linux takes in one call.
const max_path_bytes = 4095

// A file that a command acts on, and its path from the folder where the command runs.
pub data Target { inode: Size, path: Text }

pub data Targets { short: List<Target> = [], long: List<Target> = [] }

pub fn Targets.of(files: [File], surveyed: Survey) -> Targets {
  var targets = Targets {}
  for file in files {
    target = Target { inode: file.inode, path: "./{surveyed.path_of(file)}" }
    if target.path.size <= max_path_bytes {
      targets.short.push(target)
    } else {
      targets.long.push(target)
    }
  }

  targets
}

// Goes down a folder at a time, in a subshell so that later commands still start from the top.
pub fn from_its_folder(target: Target, command: fn(Target) -> Text) -> Text {
  names = target.path.split('/').map(name => "./{name}")
  descent = names[1..names.size - 1].map(folder => "cd -P {shlex.quote(folder)} || exit\n")
  nearby = Target { ..target, path: names[names.size - 1] }
  "(\n{descent.join("")}{command(nearby)}\n)"
}

pub const locate_functions = """
  # Sets `located` to a path by which Linux can open a file, or fails if there's no file. Linux
  # gives up on a path with too many links, but realpath doesn't. The dot keeps a final newline.
  locate() \{
    located=$1
    [ -e "$1" ] || \{ real=$(realpath -e -q "$1" && echo .) && located=$\{real%??}; }
  }

  # Takes a function and some paths, and calls it on their located ones. This is the slow way.
  with_located() \{
    action=$1
    shift
    for path do
      locate "$path" || true
      shift
      set -- "$@" "$located"
    done
    "$action" "$@"
  }


  """
