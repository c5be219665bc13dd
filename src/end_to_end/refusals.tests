// What the program refuses to run on: a log, an option or a record that can't be right.
import file_details
import io
import server/scenarios { CommandResult, run_command, write_file }
import ../fake_site { build, build_polls, failed_builds, in_site }
import ../main { every_format, survey_with, with_tool }
import ./outputs { entry_line, long_ago, new_year, november_3, record_of }

with scenarios

fn is_refusal(result: CommandResult, culprit: Str) -> Bool {
  result.exit_code == 2 and result.stdout == "" and result.stderr.contains(culprit)
}

test "a wrong folder or log is refused" {
  refusal = "unchanged: the log ends with b, which isn't a release in site\n"
  with_tool(() => {
    expect survey_with("", "a")
      == CommandResult { exit_code: 2, stderr: "unchanged: \"site\": no such file or folder\n" }
    build("a/x", "1", 1)
    expect survey_with("", "a\nb") == CommandResult { exit_code: 2, stderr: refusal }
    expect survey_with("", "")
      == CommandResult { exit_code: 2, stderr: "unchanged: the log has no deployments\n" }
  })
}

test "a log is refused for a / in a name, or a comment that's a folder's name" {
  (second, log, line) = each(("r2", "r1/\nr2\n", "r1/"), ("#2", "r1\n#2\n", "#2"))
  with_tool(() => {
    build_polls(second: second)
    expect is_refusal(survey_with("--format {every_format()}", log), line)
  })
}

test "however a line gives a release's name or path, it's recorded or the line is refused" {
  name = each("r2", "#2", "#", "# r 2", "r#2", ".r2")
  spelling = "{each("", "./", "site/", "/here/site/")}{name}"
  line = if spelling.starts_with("#") { spelling } else { spelling + each("", "/", "/.") }
  (before, after) = each(("", "\nr1"), ("r1\n", ""), ("r1\r\n \t", " \r\nr1\r\n"))
  with_tool(() => {
    build("r1/x", "1", 1)
    build("builds/x", "2", 1)
    if each(false, true) {
      file_details.make_symlink("builds", in_site(name))
    } else {
      io.rename("site/builds", in_site(name))
    }

    result = survey_with("--format record", "{before}{line}{after}")
    if line == name and not name.starts_with("#") {
      expect result.stdout.contains(entry_line("/x", "2", 1, new_year))
    } else {
      expect is_refusal(result, line)
    }
  })
}

test "any other comment means nothing" (remark: Text) {
  comments = "#notes\n#2/\n# 2\n#2 failed\n#\n##{remark.replace("\n", "")}\n"
  with_tool(() => {
    build_polls(second: "#2", beside: ["#notes"])
    plain = survey_with("", "r1\n")
    expect plain.exit_code == 0 and survey_with("", "r1\n{comments}") == plain
  })
}

test "a name that's anywhere in the log can't be ignored" {
  name = each("r0", "r1", "r2")
  options = "--root public --ignore shared --ignore {name} --format {every_format()}"
  stderr = "unchanged: the log names {name}, so --ignore can't leave it out\n"
  with_tool(() => {
    build_polls("public/", beside: ["shared/app.log"])
    expect survey_with(options, "r0\nr1\nr2\n") == CommandResult { exit_code: 2, stderr }
  })
}

test "a star can't hide a deployed release, be it a folder or a link" {
  (pattern, name) =
    each(("*", "tmp.B2"), ("tmp.*", "tmp.B2"), ("*2", "tmp.B2"), ("r*", "r2"), ("l*", "link"))
  options = "--root public --ignore '{pattern}' --format {every_format()}"
  stderr = "unchanged: the log names {name}, so --ignore can't leave it out\n"
  with_tool(() => {
    build_polls("public/", beside: failed_builds)
    file_details.make_symlink("r1", "site/link")
    expect survey_with(options, "r0\ntmp.B2\nlink\nr2\n") == CommandResult { exit_code: 2, stderr }
  })
}

test "--new is refused if it's missing, ignored, no name for the log, or repeated" {
  (second, options, culprit) = each(
    ("r2", "--new r22", "'r22', which isn't a folder or link"),
    ("r2-old-look", "--new r2-old-look --ignore '*-old*'", "'r2-old-look', so --ignore"),
    ("#2", "--new '#2'", "'#2', which the log couldn't hold"),
    ("r2", "--new r22 --new=r2", "--new can be given only once"),
    ("r2", "--new r2 --new=r2", "--new can be given only once"),
    ("r2", "--new notes", "'notes', which isn't a folder or link"),
  )
  with_tool(() => {
    build_polls(second: second, beside: ["notes"])
    expect is_refusal(survey_with("{options} --format {every_format()}", "r1\n"), culprit)
  })
}

test "--new doesn't excuse an empty log, or one whose last release isn't there" {
  with_tool(() => {
    build_polls()
    expect is_refusal(survey_with("--new r1 --format script", "# nothing yet\n\n"), "deployments")
    expect is_refusal(survey_with("--new r2 --format record", "r1\nr22\n"), "r22")
  })
}

test "of two faults, the one that's checked first is named" {
  // Each case has the next one's fault as well as its own.
  (command, log, culprit) = each(
    ("site --new '#3' --ignore '#*'", "r1", "'#3', which the log couldn't hold"),
    ("site --new r1 --ignore r1", "r1", "--new names 'r1', so --ignore"),
    ("nowhere --ignore 'r*' --ignore old", "r1\nold", "the log names old,"),
    ("nowhere", "#2\nr1", "no such file or folder"),
    ("site --ignore 'r*'", "r1\n#2", "line #2 is a comment"),
    ("site --ignore 'r*' --new next", "r1", "the log names r1,"),
    ("site --new next", "r1/", "'next', which isn't a folder or link in site"),
    ("site", "r1/\nold", "the log has the line r1/,"),
  )
  with_tool(() => {
    build_polls(second: "#2")
    expect is_refusal(run_command("{command} -", input: log), culprit)
  })
}

test "a --root with .. in it is refused" {
  with_tool(() => {
    build_polls()
    expect is_refusal(survey_with("--root ../r1", "r1\nr2\n"), "inside")
  })
}

test "a missing or damaged record is named, and nothing is printed" {
  line = entry_line("/index.html", "Polls close at 8\n", long_ago, november_3)
  options = "--record served.jsonl --format {every_format()}"
  damaged: List<(Text, Text)> = [
    ("", "it's empty"),
    (line + line, "it doesn't end with a whole line that counts its entries"),
    ("{line}\{\"entries\":2}\n", "its count is 2, but it has 1"),
    (record_of([line, line.replace("/", "")]), "line 2: no file can have that address and size"),
  ]
  with_tool(() => {
    build("a/index.html", "Polls close at 9\n", 1)
    missing = "unchanged: \"served.jsonl\": no such file or folder\n"
    expect survey_with(options, "a") == CommandResult { exit_code: 2, stderr: missing }
    for (text, reason) in damaged {
      write_file("served.jsonl", text)
      stderr = "unchanged: can't use the record served.jsonl: {reason}\n"
      expect survey_with(options, "a") == CommandResult { exit_code: 2, stderr }
    }
  })
}

test "--forget is refused without --record" {
  with_tool(() => {
    build("a/x", "1", 1)
    result = survey_with("--forget @5", "a")
    expect result.exit_code == 2 and result.stdout == ""
    expect result.stderr.contains("--forget needs --record")
  })
}

test "a second --record is refused" {
  options = "--record a.jsonl --record b.jsonl --format {every_format()}"
  with_tool(() => {
    build_polls()
    write_file("a.jsonl", record_of([entry_line("/gone.html", "", long_ago, november_3)]))
    write_file("b.jsonl", record_of([]))
    expect is_refusal(survey_with(options, "r1\nr2\n"), "--record")
  })
}

test "a new record has the entries of every record that's named, or isn't printed" {
  names = List.filled_by(each(1..=3), _ => each("a", "b"))
  options = names.map(name => "--record{each(" ", "=")}{name} --format record").join(" ")
  with_tool(() => {
    build_polls()
    for name in names {
      write_file(name, record_of([entry_line("/{name}", "", 1, 2)]))
    }

    result = survey_with(options, "r1\n")
    expect names.all(name => result.stdout.contains(entry_line("/{name}", "", 1, 2)))
      or (names.size > 1 and is_refusal(result, "--record"))
  })
}

test "a value or an operand that's spelled --record isn't a second one" {
  with_tool(() => {
    build_polls()
    write_file("a", record_of([]))
    write_file("--record", "r1\n")
    expect run_command("--record a --ignore=--record -- site --record").exit_code == 0
  })
}
