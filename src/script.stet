// Writes the proposal as a shell script, for the owner to read and run.
import shlex
import system
import ./analysis { Change }

// With paths of up to 4 KB, this keeps a command well under the kernel's limit on arguments.
const paths_per_command = 100

const preamble = """
  #!/bin/sh
  # Sets the proposed times. Run it on the folder that was surveyed, before that changes.
  set -eu
  CDPATH= cd -P -- "$\{1:?name the releases folder}"

  """

// The result is bytes, since a file's name needn't be UTF-8.
pub fn write(changes: [Change], inode_paths: [Text]) -> List<u8> {
  var script = Text(preamble)
  for time, group in changes.group_by(change => change.to) {
    inodes = Set.of(group.map(change => change.file.inode)).keys()
    for batch in inodes.chunks(paths_per_command) {
      // With -h, touch neither creates a file nor follows a link that has replaced one.
      script.add("touch -h -m -d @{time}")
      for inode in batch { script.add(" \\\n  {shlex.quote("./{inode_paths[inode]}")}") }
      script.add("\n")
    }
  }

  system.raw_name_bytes(script)
}
