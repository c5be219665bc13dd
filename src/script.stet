// Writes the proposal as a shell script, for the owner to read and run.
import shlex
import system
import ./analysis { Change }
import ./site { Time }

// The longest path that Linux takes in one call.
const max_path_bytes = 4095

// With paths of that length, this keeps a command well under the kernel's limit on arguments.
const paths_per_command = 100

const preamble = """
  #!/bin/sh
  # Sets the proposed times. Run it on the folder that was surveyed, before that changes.
  set -eu
  CDPATH= cd -P -- "$\{1:?name the releases folder}"

  # With -h, touch neither creates a file nor follows a link that has replaced one. It succeeds
  # even if the disk rounds the time or can't hold it, so the time is read back.
  set_time() \{
    wanted=$1
    shift
    touch -h -m -d "$wanted" "$@"
    stored=$(stat -c @%Y "$@")
    for each in $stored; do
      [ "$each" = "$wanted" ] || \{ echo "the disk stored the time $wanted as $each" >&2; exit 1; }
    done
  }


  """

// The result is bytes, since a file's name needn't be UTF-8.
pub fn write(changes: [Change], inode_paths: [Text]) -> List<u8> {
  var script = Text(preamble)
  for time, group in changes.group_by(change => change.to) {
    inodes = Set.of(group.map(change => change.file.inode)).keys()
    paths = inodes.map(inode => "./{inode_paths[inode]}")
    for batch in paths.filter(path => path.size <= max_path_bytes).chunks(paths_per_command) {
      script.add("{set_time(time, batch)}\n")
    }

    for path in paths.filter(path => path.size > max_path_bytes) {
      script.add("{set_time_from_its_folder(time, path)}\n")
    }
  }

  system.raw_name_bytes(script)
}

fn set_time(time: Time, paths: [Text]) -> Text {
  "set_time @{time}" + paths.map(path => " \\\n  {shlex.quote(path)}").join("")
}

// Goes down a folder at a time, in a subshell so that later commands still start from the top.
fn set_time_from_its_folder(time: Time, path: Str) -> Text {
  names = path.split('/').map(name => "./{name}")
  descent = names[1..names.size - 1].map(folder => "cd -P {shlex.quote(folder)}\n").join("")
  "(\n{descent}{set_time(time, names.last_items(1))}\n)"
}
