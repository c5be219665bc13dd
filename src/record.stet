// The record of what was served, which outlives the releases. It has a line of JSON for each entry,
// and a last line that counts them.
import json { Json }
import ./digest { Digest }
import ./site { Time }

// A file that a release served, and when it was seen on the disk.
pub data Entry { address: Text, size: Int, time: Time, sha256: Digest, seen: Time }

pub Entry is Json

data Count is Json { entries: Int }

// Sorts the entries, and keeps the latest of those that differ in nothing but `seen`.
pub fn merge(entries: [Entry]) -> List<Entry> {
  var latest = Map<(Str, Time, Int, Digest), Size>()
  for at, entry in entries {
    edit best = latest.get_or_insert((entry.address[..], entry.time, entry.size, entry.sha256), at)
    if entry.seen > entries[best].seen { best = at }
  }

  var merged = latest.map((_, at) => entries[at])
  merged.sort_by(entry => (entry.address[..], entry.time, entry.size, entry.sha256.bytes[..]))
  merged
}

pub fn text(entries: [Entry]) -> Text {
  var lines = ""
  for entry in entries { lines.add("{json.encode(entry)}\n") }
  lines.add("{json.encode(Count { entries: entries.size })}\n")
  lines
}
