fn entry(address: Str, time: Time, size: Int, digest: u8, seen: Time = 0) -> Entry {
  Entry { address, size, time, sha256: Digest { bytes: [digest; 32] }, seen }
}

test "entries go by address, time, size and digest" {
  sorted = [
    entry("/a", -1, 10, 200),
    entry("/a", 2, 9, 200),
    entry("/a", 2, 10, 1),
    entry("/a", 2, 10, 200),
    entry("/a", 10, 0, 0),
    entry("/a.html", 0, 0, 0),
    entry("/a/b", 0, 0, 0),
  ]
  expect merge(sorted.reversed()) == sorted
}

test "entries that differ only in when they were seen become the latest" {
  entries = [5, 9, Int.min_value(), 7].map(seen => entry("/a", 1, 1, 1, seen))
  expect merge(entries) == [entries[1]]
}

expect text([]) == "\{\"entries\":0}\n"
