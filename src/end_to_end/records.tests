// Printing a record, and comparing a site with one.
import file_details
import server/scenarios { CommandResult, run_command, write_file }
import ../fake_site { build, build_news_site, news_log }
import ../main { survey_with, with_tool }
import ./outputs { clean_json, day, entry_line, long_ago, new_year, november_3, record_of, step }

with scenarios

test "a record has the logged releases' files as they are, and exits with 0" {
  logo = "x".repeat(2000)
  stdout = record_of([
    entry_line("/app.js", "v=3", 1, new_year),
    entry_line("/app.js", "v=1", 1, new_year),
    entry_line("/app.js", "v=22", 1, new_year),
    entry_line("/img/logo.png", logo, 60, new_year),
    entry_line("/img/logo.png", logo, 120, new_year),
    entry_line("/img/logo.png", logo, 180, new_year),
    entry_line("/index.html", "Rain", 60, new_year),
    entry_line("/index.html", "Snow", 120, new_year),
    entry_line("/index.html", "Rain", 180, new_year),
    entry_line("/robots.txt", "", 5, new_year),
  ])
  with_tool(() => {
    build_news_site()
    for release in ["r1", "r2"] { build("{release}/robots.txt", "", 5) }
    expect survey_with("--format record", news_log) == CommandResult { exit_code: 0, stdout }
  })
}

test "without --now, a record's files are seen at the clock's time" {
  with_tool(() => {
    build("a/x", "1", 1)
    started = Clock.now().seconds()
    printed = run_command("site - --format record", input: "a").stdout
    ended = Clock.now().seconds()
    expect [started, ended].any(now => printed == record_of([entry_line("/x", "1", 1, now)]))
  })
}

test "an incomplete survey gives no record" {
  refusal = "unchanged: no record, as the survey is incomplete"
  with_tool(() => {
    build("r1/public/index.html", "Polls close at 8\n", 1)
    build("r2/index.html", "Polls close at 10\n", 1)
    expect survey_with("--format record --root public", "r2\nr1\n")
      == CommandResult { exit_code: 3, stderr: "{refusal}: r2/public: no such file or folder\n" }

    // Only a record needs this file's bytes.
    file_details.chmod("site/r2/index.html", 0)
    expect survey_with("", "r2\nr1\n").exit_code == 0
    expect survey_with("--format record", "r2\nr1\n")
      == CommandResult { exit_code: 3, stderr: "{refusal}: r2/index.html: access is denied\n" }
  })
}

test "a new record carries over all of the old one that isn't forgotten" {
  gone = entry_line("/gone.html", "", long_ago, november_3 + 2 * day)
  flattened = entry_line("/index.html", "Polls close at 10\n", 315_532_800, november_3 - 8 * day)
  seven = entry_line("/index.html", "Polls close at 7\n", long_ago, november_3 - day)
  eight = entry_line("/index.html", "Polls close at 8\n", long_ago, november_3)
  earlier_eight = entry_line("/index.html", "Polls close at 8\n", long_ago, november_3 - 4 * day)
  ten = entry_line("/index.html", "Polls close at 10\n", long_ago, november_3 - 1)
  photo = entry_line("/uploads/photo.jpg", "photo\n", long_ago, november_3 - 2 * day)
  options = "--record served.jsonl --format record --skip /uploads"
  with_tool(() => {
    build("r1/uploads/photo.jpg", "new photo\n", 1)
    build("r2/index.html", "Polls close at 9\n", 1)
    write_file("served.jsonl", record_of([
      photo,
      eight,
      ten,
      earlier_eight,
      seven,
      gone,
      flattened,
    ]))
    expect survey_with(options, "r1\n") == CommandResult {
      exit_code: 0,
      stdout: record_of([gone, flattened, seven, eight, ten, photo]),
    }

    expect survey_with("{options} --forget 2026-11-03T00:00:00Z", "r1\n")
      == CommandResult { exit_code: 0, stdout: record_of([gone, eight]) }
  })
}

test "a file that's still there is seen again, and can't be forgotten" {
  (x, y) = (entry_line("/x", "1", 1, new_year), entry_line("/y", "1", 1, new_year))
  later_y = entry_line("/y", "1", 1, new_year + 1)
  options = "--record served.jsonl --format record"
  with_tool(() => {
    for name in ["a/x", "a/y"] { build(name, "1", 1) }
    write_file("served.jsonl", record_of([entry_line("/x", "1", 1, 5), later_y]))
    expect survey_with(options, "a").stdout == record_of([x, later_y])
    expect survey_with("{options} --forget @{new_year + 2}", "a").stdout == record_of([x, y])
  })
}

test "with a record, both reports have a list of clashes, even an empty one" {
  stdout = """
    Surveyed 2 files at 1 address in 2 releases. The live one is r3.
    Deployed, but not retained: r1

    Changed but looks unchanged: 0 collisions

    Changed since it was served: 0 files

    Unchanged but looks changed: 0 addresses

    Replay, for a reader who fetches every address after every deployment
      #  release    downloads  needless  wasted bytes  stale
      2  r2                 1         0             0      0
      3  r3                 1         0             0      0
      Wasted: 0 bytes. With the unluckiest skips at each address: 0 bytes.

    Proposed times: 0 files to change

    """
  as_json = clean_json(["r2", "r3"], [step("r2"), step("r3")], gone: ["r1"], has_record: true)

  // The first two clash only with each other, and the third isn't churn.
  lines = [8, 7, 9].map(
    hour => entry_line("/index.html", "Polls close at {hour}\n", long_ago, november_3)
  )
  served = record_of(each(lines[..2], lines[2..]))
  with_tool(() => {
    build("r2/index.html", "Polls close at 10\n", 1)
    build("r3/index.html", "Polls close at 9\n", 1)
    write_file("served.jsonl", served)
    expect survey_with("--record served.jsonl", "r1\nr2\nr3\n")
      == CommandResult { exit_code: 0, stdout }
    expect survey_with("--record served.jsonl --format json", "r1\nr2\nr3\n")
      == CommandResult { exit_code: 0, stdout: as_json }
  })
}

test "a clash in any release is a finding, with when other contents were last seen" {
  section = """
    Changed since it was served: 3 files
      /w in next: 2 bytes, 1970-01-01T00:00:01Z, other contents seen 1970-01-01T00:00:10Z
      /x in r7: 1 byte, 1970-01-01T00:00:01Z, other contents seen 1970-01-01T00:00:30Z
      /x in next: 1 byte, 1970-01-01T00:00:01Z, other contents seen 1970-01-01T00:00:30Z

    """
  listed = `"remembered":[{"address":"/x","release":"r7","size":1,"time":1,"seen":30},`
    + `{"address":"/x","release":"next","size":1,"time":1,"seen":30}]`
  lines = [("2", 20), ("3", 30), ("1", 40), ("2", 25)].map(
    ((text, seen)) => entry_line("/x", text, 1, seen)
  )
  with_tool(() => {
    for (name, text) in [("r7/x", "1"), ("next/x", "1"), ("next/w", "11")] { build(name, text, 1) }
    write_file("served.jsonl", record_of(lines + [entry_line("/w", "22", 1, 10)]))
    result = survey_with("--record served.jsonl", "r7")
    expect result.exit_code == 1 and result.stdout.contains("0 collisions\n\n{section}\nUnchanged")
    expect survey_with("--record served.jsonl --forget @30 --format json", "r7").stdout
      .contains(listed)
    expect survey_with("--record served.jsonl --forget @31", "r7").exit_code == 0
  })
}

test "a long list of clashes is cut short" {
  with_tool(() => {
    for n in 0..12 { build("a/{n}", "1", 1) }
    write_file("served.jsonl", record_of(List.filled_by(12, n => entry_line("/{n}", "2", 1, 0))))
    short = survey_with("--record served.jsonl", "a").stdout
    expect short.count("other contents") == 10
    expect short.contains("  and 2 more, which --all shows\n\nUnchanged")
    expect survey_with("--record served.jsonl --all", "a").stdout.count("other contents") == 12
  })
}

test "the script gives a page that has come back the time that readers hold" {
  options = "--record served.jsonl --format script"
  with_tool(() => {
    build("a/x", "1", 1)
    write_file("served.jsonl", record_of([
      entry_line("/x", "2", 1, 20),
      entry_line("/x", "1", 5, 10),
    ]))
    result = survey_with(options, "a")
    expect result.exit_code == 1 and result.stdout.ends_with("set_time @5 \\\n  ./a/x\n")
    expect survey_with("{options} --forget @11", "a").stdout.ends_with("@{new_year} \\\n  ./a/x\n")
  })
}
