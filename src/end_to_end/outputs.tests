// Spells out what the program should print. It uses none of the program's own code to do so.
import codec
import sha256

pub const new_year = 1_798_761_600  // the time that `survey_with` gives as --now
pub const november_3 = 1_793_664_000
pub const long_ago = 1_000_000_007
pub const day = 86_400

// The report on the site of `build_polls`, once r1 and then r2 have been deployed.
pub const clean_report = """
  Surveyed 2 files at 1 address in 2 releases. The live one is r2.

  Changed but looks unchanged: 0 collisions

  Unchanged but looks changed: 0 addresses

  Replay, for a reader who fetches every address after every deployment
    #  release    downloads  needless  wasted bytes  stale
    1  r1                 1         0             0      0
    2  r2                 1         0             0      0
    Wasted: 0 bytes. With the unluckiest skips at each address: 0 bytes.

  Proposed times: 0 files to change

  """

// A deployment that wastes nothing, and leaves nothing stale.
pub data Step { release: Text, kind: Text, downloads: Int }

pub fn step(release: Str, kind: Str = "new", downloads: Int = 1) -> Step {
  Step { release, kind, downloads }
}

fn Step.as_json(self, number: Int) -> Text {
  one_line("""
    \{"number":{number},"release":"{@release}","kind":"{@kind}","downloads":{@downloads},
    "needless":0,"wasted_bytes":0,"stale":0}
    """)
}

// The JSON for a survey with no findings. Its log starts with the releases that are `gone`, and
// each `missing` path is a gap.
pub fn clean_json(
  releases: [Text],
  steps: [Step],
  gone: [Text] = [],
  missing: [Text] = [],
  has_record: Bool = false,
) -> Text {
  live = steps[steps.size - 1].release
  gaps = missing.map(path => "\{\"path\":\"{path}\",\"reason\":\"no such file or folder\"}")
  remembered = if has_record { `"remembered":[],` } else { "" }
  replay = List.filled_by(steps.size, at => steps[at].as_json(gone.size + at + 1))
  one_line("""
    \{"releases":{quoted(releases)},"live":"{live}","not_retained":{quoted(gone)},
    "gaps":[{gaps.join(",")}],"collisions":[],{remembered}"churn":[],"replay":[{replay.join(",")}],
    "wasted_bytes":0,"most_wasted_bytes":0,"changes":[]}
    """)
    + "\n"
}

fn quoted(names: [Text]) -> Text { "[{names.map(name => "\"{name}\"").join(",")}]" }

fn one_line(text: Str) -> Text { text.replace("\n", "") }

pub fn entry_line(address: Str, text: Str, time: Int, seen: Int) -> Text {
  digest = codec.hex(sha256.sha256(text))
  """
    \{"address":"{address}","size":{text.size},"time":{time},"sha256":"{digest}","seen":{seen}}

    """
}

pub fn record_of(lines: [Text]) -> Text { "{lines.join("")}\{\"entries\":{lines.size}}\n" }
