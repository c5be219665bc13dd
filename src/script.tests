import ./samples { sample }

test "each inode is touched once, and its name is quoted" {
  changes = [(0, 7), (0, 7), (1, 7), (2, -1)].map(((inode, to)) => Change {
    file: sample(0, "a", 1, inode: inode),
    to,
  })

  commands = "set_time @7 \\\n  ./-r/x \\\n  './r/$(x) y'\nset_time @-1 \\\n  ./r/z\n"
  expect write(changes, ["-r/x", "r/$(x) y", "r/z"]) == concat([preamble, commands])
}

test "a long list is split among commands" {
  changes = List.filled_by(201, inode => Change { file: sample(0, "a", 1, inode: inode), to: 7 })
  script = write(changes, List.filled_by(201, inode => "r/{inode}")).utf8_lossy()
  expect script.count("set_time @") == 3 and script.count("./r/") == 201
}
