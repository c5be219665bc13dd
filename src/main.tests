// Runs the real main on a simulated machine, for the tests in end_to_end/.
import file_details
import io
import server/scenarios { CommandResult, run_command, write_file }
import ./fake_site { build, build_news_site, build_polls, failed_builds, in_site, news_log }
import ./end_to_end/outputs {
  clean_json, day, entry_line, long_ago, new_year, november_3, record_of, step,
}

pub fn with_tool(scene: fn()) { scenarios.run(main, autostart: false, scene) }

pub fn survey_with(options: Str, log: Str) -> CommandResult {
  run_command("site - --now 2027-01-01T00:00:00Z {options}", input: log)
}

// Makes a test run once for each value of --format.
pub fn every_format() -> Text { each(Format.all).name }

fn is_refusal(result: CommandResult, culprit: Str) -> Bool {
  result.exit_code == 2 and result.stdout == "" and result.stderr.contains(culprit)
}

test "a wrong folder or log is refused" with scenarios {
  refusal = "unchanged: the log ends with b, which isn't a release in site\n"
  with_tool(() => {
    expect survey_with("", "a")
      == CommandResult { exit_code: 2, stderr: "unchanged: \"site\": no such file or folder\n" }
    build("a/x", "1", 1)
    expect survey_with("", "a\nb") == CommandResult { exit_code: 2, stderr: refusal }
    expect survey_with("", "")
      == CommandResult { exit_code: 2, stderr: "unchanged: the log has no deployments\n" }
  })
}

test "a name that's anywhere in the log can't be ignored" with scenarios {
  name = each("r0", "r1", "r2")
  options = "--root public --ignore shared --ignore {name} --format {every_format()}"
  stderr = "unchanged: the log names {name}, so --ignore can't leave it out\n"
  with_tool(() => {
    build_polls("public/", beside: ["shared/app.log"])
    expect survey_with(options, "r0\nr1\nr2\n") == CommandResult { exit_code: 2, stderr }
  })
}

test "a star can't hide a deployed release, be it a folder or a link" with scenarios {
  (pattern, name) =
    each(("*", "tmp.B2"), ("tmp.*", "tmp.B2"), ("*2", "tmp.B2"), ("r*", "r2"), ("l*", "link"))
  options = "--root public --ignore '{pattern}' --format {every_format()}"
  stderr = "unchanged: the log names {name}, so --ignore can't leave it out\n"
  with_tool(() => {
    build_polls("public/", beside: failed_builds)
    file_details.make_symlink("r1", "site/link")
    expect survey_with(options, "r0\ntmp.B2\nlink\nr2\n") == CommandResult { exit_code: 2, stderr }
  })
}

test "a record has the logged releases' files as they are, and exits with 0" with scenarios {
  logo = "x".repeat(2000)
  stdout = record_of([
    entry_line("/app.js", "v=3", 1, new_year),
    entry_line("/app.js", "v=1", 1, new_year),
    entry_line("/app.js", "v=22", 1, new_year),
    entry_line("/img/logo.png", logo, 60, new_year),
    entry_line("/img/logo.png", logo, 120, new_year),
    entry_line("/img/logo.png", logo, 180, new_year),
    entry_line("/index.html", "Rain", 60, new_year),
    entry_line("/index.html", "Snow", 120, new_year),
    entry_line("/index.html", "Rain", 180, new_year),
    entry_line("/robots.txt", "", 5, new_year),
  ])
  with_tool(() => {
    build_news_site()
    for release in ["r1", "r2"] { build("{release}/robots.txt", "", 5) }
    expect survey_with("--format record", news_log) == CommandResult { exit_code: 0, stdout }
  })
}

test "without --now, a record's files are seen at the clock's time" with scenarios {
  with_tool(() => {
    build("a/x", "1", 1)
    started = Clock.now().seconds()
    printed = run_command("site - --format record", input: "a").stdout
    ended = Clock.now().seconds()
    expect [started, ended].any(now => printed == record_of([entry_line("/x", "1", 1, now)]))
  })
}

test "an incomplete survey gives no record" with scenarios {
  refusal = "unchanged: no record, as the survey is incomplete"
  with_tool(() => {
    build("r1/public/index.html", "Polls close at 8\n", 1)
    build("r2/index.html", "Polls close at 10\n", 1)
    expect survey_with("--format record --root public", "r2\nr1\n")
      == CommandResult { exit_code: 3, stderr: "{refusal}: r2/public: no such file or folder\n" }

    // Only a record needs this file's bytes.
    file_details.chmod("site/r2/index.html", 0)
    expect survey_with("", "r2\nr1\n").exit_code == 0
    expect survey_with("--format record", "r2\nr1\n")
      == CommandResult { exit_code: 3, stderr: "{refusal}: r2/index.html: access is denied\n" }
  })
}

test "a new record carries over all of the old one that isn't forgotten" with scenarios {
  gone = entry_line("/gone.html", "", long_ago, november_3 + 2 * day)
  flattened = entry_line("/index.html", "Polls close at 10\n", 315_532_800, november_3 - 8 * day)
  seven = entry_line("/index.html", "Polls close at 7\n", long_ago, november_3 - day)
  eight = entry_line("/index.html", "Polls close at 8\n", long_ago, november_3)
  earlier_eight = entry_line("/index.html", "Polls close at 8\n", long_ago, november_3 - 4 * day)
  ten = entry_line("/index.html", "Polls close at 10\n", long_ago, november_3 - 1)
  photo = entry_line("/uploads/photo.jpg", "photo\n", long_ago, november_3 - 2 * day)
  options = "--record served.jsonl --format record --skip /uploads"
  with_tool(() => {
    build("r1/uploads/photo.jpg", "new photo\n", 1)
    build("r2/index.html", "Polls close at 9\n", 1)
    write_file("served.jsonl", record_of([
      photo,
      eight,
      ten,
      earlier_eight,
      seven,
      gone,
      flattened,
    ]))
    expect survey_with(options, "r1\n") == CommandResult {
      exit_code: 0,
      stdout: record_of([gone, flattened, seven, eight, ten, photo]),
    }

    expect survey_with("{options} --forget 2026-11-03T00:00:00Z", "r1\n")
      == CommandResult { exit_code: 0, stdout: record_of([gone, eight]) }
  })
}

test "a file that's still there is seen again, and can't be forgotten" with scenarios {
  (x, y) = (entry_line("/x", "1", 1, new_year), entry_line("/y", "1", 1, new_year))
  later_y = entry_line("/y", "1", 1, new_year + 1)
  options = "--record served.jsonl --format record"
  with_tool(() => {
    for name in ["a/x", "a/y"] { build(name, "1", 1) }
    write_file("served.jsonl", record_of([entry_line("/x", "1", 1, 5), later_y]))
    expect survey_with(options, "a").stdout == record_of([x, later_y])
    expect survey_with("{options} --forget @{new_year + 2}", "a").stdout == record_of([x, y])
  })
}

test "--forget is refused without --record" with scenarios {
  with_tool(() => {
    build("a/x", "1", 1)
    result = survey_with("--forget @5", "a")
    expect result.exit_code == 2 and result.stdout == ""
    expect result.stderr.contains("--forget needs --record")
  })
}

test "a missing or damaged record is named, and nothing is printed" with scenarios {
  line = entry_line("/index.html", "Polls close at 8\n", long_ago, november_3)
  options = "--record served.jsonl --format {every_format()}"
  damaged: List<(Text, Text)> = [
    ("", "it's empty"),
    (line + line, "it doesn't end with a whole line that counts its entries"),
    ("{line}\{\"entries\":2}\n", "its count is 2, but it has 1"),
    (record_of([line, line.replace("/", "")]), "line 2: no file can have that address and size"),
  ]
  with_tool(() => {
    build("a/index.html", "Polls close at 9\n", 1)
    missing = "unchanged: \"served.jsonl\": no such file or folder\n"
    expect survey_with(options, "a") == CommandResult { exit_code: 2, stderr: missing }
    for (text, reason) in damaged {
      write_file("served.jsonl", text)
      stderr = "unchanged: can't use the record served.jsonl: {reason}\n"
      expect survey_with(options, "a") == CommandResult { exit_code: 2, stderr }
    }
  })
}

test "with a record, both reports have a list of clashes, even an empty one" with scenarios {
  stdout = """
    Surveyed 2 files at 1 address in 2 releases. The live one is r3.
    Deployed, but not retained: r1

    Changed but looks unchanged: 0 collisions

    Changed since it was served: 0 files

    Unchanged but looks changed: 0 addresses

    Replay, for a reader who fetches every address after every deployment
      #  release    downloads  needless  wasted bytes  stale
      2  r2                 1         0             0      0
      3  r3                 1         0             0      0
      Wasted: 0 bytes. With the unluckiest skips at each address: 0 bytes.

    Proposed times: 0 files to change

    """
  as_json = clean_json(["r2", "r3"], [step("r2"), step("r3")], gone: ["r1"], has_record: true)

  // The first two clash only with each other, and the third isn't churn.
  lines = [8, 7, 9].map(
    hour => entry_line("/index.html", "Polls close at {hour}\n", long_ago, november_3)
  )
  served = record_of(each(lines[..2], lines[2..]))
  with_tool(() => {
    build("r2/index.html", "Polls close at 10\n", 1)
    build("r3/index.html", "Polls close at 9\n", 1)
    write_file("served.jsonl", served)
    expect survey_with("--record served.jsonl", "r1\nr2\nr3\n")
      == CommandResult { exit_code: 0, stdout }
    expect survey_with("--record served.jsonl --format json", "r1\nr2\nr3\n")
      == CommandResult { exit_code: 0, stdout: as_json }
  })
}

test "a clash in any release is a finding, with when other contents were last seen" with scenarios {
  section = """
    Changed since it was served: 3 files
      /w in next: 2 bytes, 1970-01-01T00:00:01Z, other contents seen 1970-01-01T00:00:10Z
      /x in r7: 1 byte, 1970-01-01T00:00:01Z, other contents seen 1970-01-01T00:00:30Z
      /x in next: 1 byte, 1970-01-01T00:00:01Z, other contents seen 1970-01-01T00:00:30Z

    """
  listed = `"remembered":[{"address":"/x","release":"r7","size":1,"time":1,"seen":30},`
    + `{"address":"/x","release":"next","size":1,"time":1,"seen":30}]`
  lines = [("2", 20), ("3", 30), ("1", 40), ("2", 25)].map(
    ((text, seen)) => entry_line("/x", text, 1, seen)
  )
  with_tool(() => {
    for (name, text) in [("r7/x", "1"), ("next/x", "1"), ("next/w", "11")] { build(name, text, 1) }
    write_file("served.jsonl", record_of(lines + [entry_line("/w", "22", 1, 10)]))
    result = survey_with("--record served.jsonl", "r7")
    expect result.exit_code == 1 and result.stdout.contains("0 collisions\n\n{section}\nUnchanged")
    expect survey_with("--record served.jsonl --forget @30 --format json", "r7").stdout
      .contains(listed)
    expect survey_with("--record served.jsonl --forget @31", "r7").exit_code == 0
  })
}

test "a long list of clashes is cut short" with scenarios {
  with_tool(() => {
    for n in 0..12 { build("a/{n}", "1", 1) }
    write_file("served.jsonl", record_of(List.filled_by(12, n => entry_line("/{n}", "2", 1, 0))))
    short = survey_with("--record served.jsonl", "a").stdout
    expect short.count("other contents") == 10
    expect short.contains("  and 2 more, which --all shows\n\nUnchanged")
    expect survey_with("--record served.jsonl --all", "a").stdout.count("other contents") == 12
  })
}

test "the script gives a page that has come back the time that readers hold" with scenarios {
  options = "--record served.jsonl --format script"
  with_tool(() => {
    build("a/x", "1", 1)
    write_file("served.jsonl", record_of([
      entry_line("/x", "2", 1, 20),
      entry_line("/x", "1", 5, 10),
    ]))
    result = survey_with(options, "a")
    expect result.exit_code == 1 and result.stdout.ends_with("set_time @5 \\\n  ./a/x\n")
    expect survey_with("{options} --forget @11", "a").stdout.ends_with("@{new_year} \\\n  ./a/x\n")
  })
}

test "a second --record is refused" with scenarios {
  options = "--record a.jsonl --record b.jsonl --format {every_format()}"
  with_tool(() => {
    build_polls()
    write_file("a.jsonl", record_of([entry_line("/gone.html", "", long_ago, november_3)]))
    write_file("b.jsonl", record_of([]))
    expect is_refusal(survey_with(options, "r1\nr2\n"), "--record")
  })
}

test "a new record has the entries of every record that's named, or isn't printed" with scenarios {
  names = List.filled_by(each(1..=3), _ => each("a", "b"))
  options = names.map(name => "--record{each(" ", "=")}{name} --format record").join(" ")
  with_tool(() => {
    build_polls()
    for name in names {
      write_file(name, record_of([entry_line("/{name}", "", 1, 2)]))
    }

    result = survey_with(options, "r1\n")
    expect names.all(name => result.stdout.contains(entry_line("/{name}", "", 1, 2)))
      or (names.size > 1 and is_refusal(result, "--record"))
  })
}

test "a value or an operand that's spelled --record isn't a second one" with scenarios {
  with_tool(() => {
    build_polls()
    write_file("a", record_of([]))
    write_file("--record", "r1\n")
    expect run_command("--record a --ignore=--record -- site --record").exit_code == 0
  })
}

test "a log is refused for a / in a name, or a comment that's a folder's name" with scenarios {
  (second, log, line) = each(("r2", "r1/\nr2\n", "r1/"), ("#2", "r1\n#2\n", "#2"))
  with_tool(() => {
    build_polls(second: second)
    expect is_refusal(survey_with("--format {every_format()}", log), line)
  })
}

test "however a line gives a release's name or path, it's recorded or the line is refused"
    with scenarios {
  name = each("r2", "#2", "#", "# r 2", "r#2", ".r2")
  spelling = "{each("", "./", "site/", "/here/site/")}{name}"
  line = if spelling.starts_with("#") { spelling } else { spelling + each("", "/", "/.") }
  (before, after) = each(("", "\nr1"), ("r1\n", ""), ("r1\r\n \t", " \r\nr1\r\n"))
  with_tool(() => {
    build("r1/x", "1", 1)
    build("builds/x", "2", 1)
    if each(false, true) {
      file_details.make_symlink("builds", in_site(name))
    } else {
      io.rename("site/builds", in_site(name))
    }

    result = survey_with("--format record", "{before}{line}{after}")
    if line == name and not name.starts_with("#") {
      expect result.stdout.contains(entry_line("/x", "2", 1, new_year))
    } else {
      expect is_refusal(result, line)
    }
  })
}

test "any other comment means nothing" (remark: Text) with scenarios {
  comments = "#notes\n#2/\n# 2\n#2 failed\n#\n##{remark.replace("\n", "")}\n"
  with_tool(() => {
    build_polls(second: "#2", beside: ["#notes"])
    plain = survey_with("", "r1\n")
    expect plain.exit_code == 0 and survey_with("", "r1\n{comments}") == plain
  })
}

test "--new is refused if it's missing, ignored, no name for the log, or repeated" with scenarios {
  (second, options, culprit) = each(
    ("r2", "--new r22", "'r22', which isn't a folder or link"),
    ("r2-old-look", "--new r2-old-look --ignore '*-old*'", "'r2-old-look', so --ignore"),
    ("#2", "--new '#2'", "'#2', which the log couldn't hold"),
    ("r2", "--new r22 --new=r2", "--new can be given only once"),
  )
  with_tool(() => {
    build_polls(second: second)
    expect is_refusal(survey_with("{options} --format {every_format()}", "r1\n"), culprit)
  })
}
