// The record of what was served, which outlives the releases. It has a line of JSON for each entry,
// and a last line that counts them.
import json { Json }
import ./digest { Digest }
import ./site { Time }

// A file that a release served, and when it was seen on the disk.
pub data Entry { address: Text, size: Int, time: Time, sha256: Digest, seen: Time }

pub Entry is Json

// Entries with the same key become one.
fn Entry.merge_key(self) -> (Str, Time, Int, Digest) { (@address, @time, @size, @sha256) }

data Count is Json { entries: Int }

pub type Damage =
  | empty
  | cut_short
  | wrong_count(stated: Int, found: Size)
  | malformed(line: Size, reason: Text)

pub fn Damage.reason(self) -> Text {
  match self {
    :empty => "it's empty"
    :cut_short => "it doesn't end with a whole line that counts its entries"
    :wrong_count(stated, found) => "its count is {stated}, but it has {found}"
    :malformed(line, reason) => "line {line}: {reason}"
  }
}

pub fn parse(bytes: [u8]) -> List<Entry> {
  if bytes.is_empty() { fail Damage.empty }
  body = bytes.strip_suffix("\n") else fail Damage.cut_short
  lines = body.split('\n').list()
  found = lines.size - 1
  count = json.decode_strict<Count>(lines[found]) catch _ { fail Damage.cut_short }
  entries = List.filled_by(found, at => parse_entry(lines[at], at + 1))
  if count.entries != found { fail Damage.wrong_count(count.entries, found) }
  entries
}

fn parse_entry(line: [u8], number: Size) -> Entry {
  entry = json.decode_strict<Entry>(line) catch e { fail Damage.malformed(number, "{e}") }
  if entry.size < 0 or not entry.address.starts_with("/") {
    fail Damage.malformed(number, "no file can have that address and size")
  }

  entry
}

// Drops the entries that were seen before `cutoff`, if there is one.
pub fn forget(take entries: List<Entry>, cutoff: Time?) -> List<Entry> {
  if cutoff is some(time) { entries.retain(entry => entry.seen >= time) }
  entries
}

// Sorts the entries, and keeps the latest of those that differ in nothing but `seen`.
pub fn merge(entries: [Entry]) -> List<Entry> {
  claim keeps(result, entries)
  claim every entry in result { entries.has(entry) }

  var latest = Map<(Str, Time, Int, Digest), Size>()
  for at, entry in entries {
    invariant every key, kept in latest { kept < at and entries[kept].merge_key() == key }
    invariant every done in entries[..at] {
      latest.get(done.merge_key()) is some(kept) and entries[kept].seen >= done.seen
    }

    edit best = latest.get_or_insert(entry.merge_key(), at)
    if entry.seen > entries[best].seen { best = at }
  }

  var merged = latest.map((_, at) => entries[at])
  merged.sort_by(entry => (entry.address[..], entry.time, entry.size, entry.sha256.bytes[..]))
  merged
}

// Each of the earlier entries is still there, and was seen no earlier.
pub spec fn keeps(later: [Entry], earlier: [Entry]) -> Bool {
  every entry in earlier {
    any kept in later {
      kept == Entry { ..entry, seen: kept.seen } and kept.seen >= entry.seen
    }
  }
}

pub fn text(entries: [Entry]) -> Text {
  var lines = ""
  for entry in entries { lines.add("{json.encode(entry)}\n") }
  lines.add("{json.encode(Count { entries: entries.size })}\n")
  lines
}
