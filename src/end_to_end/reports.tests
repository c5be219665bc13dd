// What the report and JSON show, and the exit codes that go with them.
import file_details
import server/scenarios { CommandResult }
import ../fake_site { build, build_news_site, build_polls, news_log }
import ../main { survey_with, with_tool }

with scenarios

test "the report on a site with every kind of finding" {
  expected = """
    Surveyed 10 files at 3 addresses in 4 releases. The live one is r2.
    Compared, but never deployed: r4
    Deployed, but not retained: r0

    Changed but looks unchanged: 2 collisions
      /app.js: 3 bytes, 1970-01-01T00:00:01Z
        version 1 in r1
        version 2 in r3
        A reader who downloads it at #2 (r1) and returns at #4 (r3) keeps the wrong version.
      /app.js: 4 bytes, 1970-01-01T00:00:01Z
        version 1 in r2
        version 2 in r4
        No two of these versions have been live yet.

    Unchanged but looks changed: 2 addresses
      /img/logo.png: 6,000 bytes wasted
        the same 2,000 bytes
          1970-01-01T00:01:00Z in r1
          1970-01-01T00:02:00Z in r2
          1970-01-01T00:03:00Z in r3
      /index.html: 0 bytes wasted, or up to 4 by skipping releases
        the same 4 bytes
          1970-01-01T00:01:00Z in r1
          1970-01-01T00:03:00Z in r3

    Replay, for a reader who fetches every address after every deployment
      #  release            downloads  needless  wasted bytes  stale
      2  r1                         3         0             0      0
      3  r2                         3         1         2,000      0
      4  r3                         3         1         2,000      0
      5  r2       rollback          3         1         2,000      0
      Wasted: 6,000 bytes. With the unluckiest skips at each address: 6,004 bytes.

    Proposed times: 7 files to change
      /app.js in r1: 1970-01-01T00:00:01Z -> 2026-12-31T23:59:59Z
      /app.js in r2: 1970-01-01T00:00:01Z -> 2027-01-01T00:00:00Z
      /app.js in r3: 1970-01-01T00:00:01Z -> 2027-01-01T00:00:00Z
      /app.js in r4: 1970-01-01T00:00:01Z -> 2026-12-31T23:59:59Z
      /img/logo.png in r1: 1970-01-01T00:01:00Z -> 1970-01-01T00:02:00Z
      /img/logo.png in r3: 1970-01-01T00:03:00Z -> 1970-01-01T00:02:00Z
      /index.html in r1: 1970-01-01T00:01:00Z -> 1970-01-01T00:03:00Z
      Readers will download 1 live file once more.
      Browsers remember old times. If the build keeps using this one, give later surveys
      --retire 1970-01-01T00:00:01Z

    """
  with_tool(() => {
    build_news_site()
    expect survey_with("", news_log) == CommandResult { exit_code: 1, stdout: expected }
  })
}

test "the JSON report" {
  expected = [
    `{"releases":["a","b"],"live":"b","not_retained":["old"],"gaps":[],`,
    `"collisions":[{"address":"/x","size":1,"time":1,"versions":[["a"],["b"]]}],`,
    `"churn":[{"address":"/y","wasted_bytes":2,"most_wasted_bytes":2,`,
    `"versions":[{"size":2,"times":{"a":5,"b":6}}]}],"replay":[`,
    `{"number":2,"release":"a","kind":"new","downloads":2,"needless":0,"wasted_bytes":0,"stale":0},`,
    `{"number":3,"release":"b","kind":"new","downloads":1,"needless":1,"wasted_bytes":2,"stale":1}],`,
    `"wasted_bytes":2,"most_wasted_bytes":2,"changes":[`,
    `{"address":"/x","release":"a","from":1,"to":1798761599},`,
    `{"address":"/x","release":"b","from":1,"to":1798761600},`,
    `{"address":"/y","release":"a","from":5,"to":6}]}`,
    "\n",
  ].join("")
  with_tool(() => {
    for (name, text, seconds) in [
      ("a/x", "1", 1),
      ("b/x", "2", 1),
      ("a/y", "yy", 5),
      ("b/y", "yy", 6),
    ] {
      build(name, text, seconds)
    }

    expect survey_with("--format json", "old\na\nb")
      == CommandResult { exit_code: 1, stdout: expected }
  })
}

test "the replay has rollbacks and redeploys, but not the release that --new names" {
  stdout = """
    Surveyed 4 files at 2 addresses in 3 releases. The live one is r2.
    Compared, but never deployed: r3

    Changed but looks unchanged: 0 collisions

    Unchanged but looks changed: 0 addresses

    Replay, for a reader who fetches every address after every deployment
      #  release            downloads  needless  wasted bytes  stale
      1  r1                         1         0             0      0
      2  r2                         2         0             0      0
      3  r1       rollback          1         0             0      0
      4  r2       redeploy          1         0             0      0
      5  r2       redeploy          0         0             0      0
      Wasted: 0 bytes. With the unluckiest skips at each address: 0 bytes.

    Proposed times: 0 files to change

    """
  with_tool(() => {
    build_polls(beside: ["r2/results.html", "r3/index.html"])
    expect survey_with("--new r3", "r1\r\n\r\n r2 \r\nr1\r\nr2\r\nr2")
      == CommandResult { exit_code: 0, stdout }
  })
}

test "a healthy site exits with 0, and one with a gap never does" {
  with_tool(() => {
    for name in ["a/x", "b/x"] { build(name, "same", 1) }
    expect survey_with("", "a\nb").exit_code == 0

    file_details.chmod("site/a/x", 0)
    result = survey_with("", "a\nb")
    expect result.exit_code == 3
    expect result.stdout.contains("INCOMPLETE: 1 path")
      and result.stdout.contains("a/x: access is denied")

    as_json = survey_with("--format json", "a\nb")
    expect as_json.exit_code == 3
    expect as_json.stdout.contains(`"gaps":[{"path":"a/x","reason":"access is denied"}]`)

    stderr = "unchanged: no script, as the survey is incomplete: a/x: access is denied\n"
    expect survey_with("--format script", "a\nb") == CommandResult { exit_code: 3, stderr }
  })
}

test "long lists are cut short, and names can't control the terminal" {
  with_tool(() => {
    for n in 0..12 {
      build("a/\u{1b}{n}", "1", 1)
      build("b/\u{1b}{n}", "2", 1)
    }

    expect survey_with("", "a\nb").stdout.contains("and 2 more, which --all shows")
    everything = survey_with("--all", "a\nb").stdout
    expect everything.count("version 1 in a") == 12 and not everything.contains("\u{1b}")
  })
}

test "of many releases that are gone, the report names the latest" {
  log = "{List.filled_by(12, n => "{n}").join("\n")}\na"
  with_tool(() => {
    build("a/x", "1", 1)
    latest = "2, 3, 4, 5, 6, 7, 8, 9, 10, 11\n"
    expect survey_with("", log).stdout.contains("not retained: 2 more, and then {latest}")
    expect survey_with("--all", log).stdout.contains("not retained: 0, 1, {latest}")
  })
}

test "gaps and releases that are gone are cut short, but not those that were never deployed" {
  stdout = """
    Surveyed 1 file at 1 address in 12 releases. The live one is r1.
    Compared, but never deployed: b01, b02, b03, b04, b05, b06, b07, b08, b09, b10, b11
    Deployed, but not retained: 2 more, and then g3, g4, g5, g6, g7, g8, g9, g10, g11, g12

    INCOMPLETE: 11 paths couldn't be surveyed, so what follows may be wrong
      b01/public: no such file or folder
      b02/public: no such file or folder
      b03/public: no such file or folder
      b04/public: no such file or folder
      b05/public: no such file or folder
      b06/public: no such file or folder
      b07/public: no such file or folder
      b08/public: no such file or folder
      b09/public: no such file or folder
      b10/public: no such file or folder
      and 1 more, which --all shows

    Changed but looks unchanged: 0 collisions

    Unchanged but looks changed: 0 addresses

    Replay, for a reader who fetches every address after every deployment
       #  release    downloads  needless  wasted bytes  stale
      13  r1                 1         0             0      0
      Wasted: 0 bytes. With the unluckiest skips at each address: 0 bytes.

    Proposed times: 0 files to change

    """
  log = List.filled_by(12, n => "g{n + 1}\n").join("") + "r1\n"
  with_tool(() => {
    build("r1/public/index.html", "Polls close at 8\n", 1)
    for n in 1..=11 { build("b{n.zero_pad(2)}/build.log", "failed\n", 1) }
    expect survey_with("--root public", log) == CommandResult { exit_code: 3, stdout }
  })
}
