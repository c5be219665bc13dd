fn entry(address: Str, time: Time, size: Int, digest: u8, seen: Time = 0) -> Entry {
  Entry { address, size, time, sha256: Digest { bytes: [digest; 32] }, seen }
}

test "entries go by address, time, size and digest" {
  sorted = [
    entry("/a", -1, 10, 200),
    entry("/a", 2, 9, 200),
    entry("/a", 2, 10, 1),
    entry("/a", 2, 10, 200),
    entry("/a", 10, 0, 0),
    entry("/a.html", 0, 0, 0),
    entry("/a/b", 0, 0, 0),
  ]
  expect merge(sorted.reversed()) == sorted
}

test "entries that differ only in when they were seen become the latest" {
  entries = [5, 9, Int.min_value(), 7].map(seen => entry("/a", 1, 1, 1, seen))
  expect merge(entries) == [entries[1]]
}

expect text([]) == "\{\"entries\":0}\n"

// Any name, size, time and digest that a disk can hold.
data Drawn { name: Text, size: Size, time: Time, digest: [u8; 32], seen: Time }

fn entries_of(drawn: [Drawn]) -> List<Entry> {
  drawn.map(it => Entry {
    address: "/{it.name}",
    size: it.size,
    time: it.time,
    sha256: Digest { bytes: it.digest },
    seen: it.seen,
  })
}

test "a record reads back as it was written" (drawn: List<Drawn>) {
  expect parse(text(entries_of(drawn))) == entries_of(drawn)
}

test "a record that's cut at any byte is refused" (first: Drawn, second: Drawn) {
  disguised = entry("/\n\{\"entries\":1}\n", 1, 1, 1)
  whole = text(entries_of([first]) + [disguised] + entries_of([second]))
  for size in 0..whole.size { expect parse(whole.bytes[..size]) fails :empty | :cut_short }
}

test "a wrong count is refused" {
  stated = each(-1, 0, 2)
  whole = text([entry("/a", 1, 1, 1)])
  expect parse(whole.replace(`"entries":1`, "\"entries\":{stated}")) fails :wrong_count(_, 1)
}

test "a malformed line is refused, by its number" {
  good = json.encode(entry("/x", 5, 17, 0xab))
  bad = each(
    "",
    "[]",
    `{"entries":1}`,
    "{good} {good}",
    good.replace("}", ""),
    good.replace("/x", "x"),
    good.replace(":17", ":-17"),
    good.replace(":17", `:"17"`),
    good.replace(":5", ":5.5"),
    good.replace(":5", ":null"),
    good.replace(":5", ":9223372036854775808"),
    good.replace(`"ab`, `"AB`),
    good.replace(`"ab`, `"ag`),
    good.replace(`"ab`, `"`),
    good.replace(`"ab`, `"abab`),
    good.replace(`,"seen":0`, ""),
    good.replace("}", `,"seen":1}`),
    good.replace("}", `,"release":"r1"}`),
  )
  expect parse("{good}\n{bad}\n\{\"entries\":2}\n") fails :malformed(2, _)
}

test "nothing may follow the count" {
  expect parse(text([]) + each("\n", "x", "{json.encode(entry("/a", 1, 1, 1))}\n")) fails :cut_short
}

test "spacing and the order of the fields don't matter" {
  fields = `"seen": 4, "time": 2, "size": 3, "address": "\/caf\u00e9"`
  spaced = "\{ \"sha256\": \"{"01".repeat(32)}\", {fields} }\r\n\{\"entries\": 1}\r\n"
  expect parse(spaced) == [entry("/café", 2, 3, 1, 4)]
}
