// What --ignore leaves out. What it may not leave out is in refusals.tests.
import server/scenarios { CommandResult, write_file }
import ../fake_site { build, build_polls, failed_builds }
import ../main { survey_with, with_tool }
import ./outputs { clean_json, clean_report, entry_line, long_ago, november_3, record_of, step }

with scenarios

fn expect_ignored(patterns: [Text], left_out: [Text], kept: [Text]) {
  options = patterns.map(pattern => "--ignore '{pattern}' ").join("") + "--format json"
  releases = ["r1"] + kept
  for at, folder in releases + left_out { build("{folder}/index.html", "x".repeat(at), 1) }
  expect survey_with(options, "r1\n")
    == CommandResult { exit_code: 0, stdout: clean_json(releases, [step("r1")]) }
}

test "an ignored folder isn't a release, so it needs no --root folder" {
  options = "--root public --ignore shared"
  with_tool(() => {
    build_polls("public/", beside: ["shared/app.log"])
    expect survey_with(options, "r1\nr2\n") == CommandResult { exit_code: 0, stdout: clean_report }
    script = survey_with("{options} --format script", "r1\nr2\n")
    expect script.exit_code == 0 and script.stdout.starts_with("#!/bin/sh")
  })
}

test "--ignore takes whole names, any number of times, whether or not they're there" {
  with_gap = clean_json(["r1", "r2", "shared-cache"], [step("r1"), step("r2")], missing: [
    "shared-cache/public",
  ])
  complete = clean_json(["r1", "r2"], [step("r1"), step("r2"), step("r1", "rollback")])
  one = "--root public --ignore shared"
  three = "{one} --ignore shared-cache --ignore lost+found"
  with_tool(() => {
    build_polls("public/", beside: ["shared/app.log", "shared-cache/x"])
    expect survey_with("{one} --format json", "r1\nr2\n")
      == CommandResult { exit_code: 3, stdout: with_gap }
    expect survey_with("{three} --format json", "r1\nr2\nr1\n")
      == CommandResult { exit_code: 0, stdout: complete }

    script = survey_with("{one} --format script", "r1\nr2\n")
    expect script.exit_code == 3 and script.stdout == "" and script.stderr.contains("shared-cache")
  })
}

test "--ignore leaves in a release's own folder of that name" {
  with_tool(() => {
    build("r1/index.html", "Polls close at 8\n", 1)
    build("r1/shared/site.css", "body \{ color: black }\n", 1)
    alone = survey_with("", "r1\n")
    expect alone.exit_code == 0
    expect alone.stdout.starts_with("Surveyed 2 files at 2 addresses in 1 release.")

    build("shared/index.html", "Polls close at 9\n", 1)
    expect survey_with("--ignore shared", "r1\n") == alone
  })
}

test "a star leaves out failed builds, in every format" {
  options = "--root public --ignore 'tmp.*'"
  served = record_of([entry_line("/gone.html", "", long_ago, november_3)])
  renewal = "{options} --skip /index.html --record served.jsonl --format record"
  with_tool(() => {
    build_polls("public/", beside: failed_builds)
    write_file("served.jsonl", served)
    expect survey_with(options, "r1\nr2\n") == CommandResult { exit_code: 0, stdout: clean_report }
    expect survey_with(renewal, "r1\nr2\n") == CommandResult { exit_code: 0, stdout: served }
    script = survey_with("{options} --format script", "r1\nr2\n")
    expect script.exit_code == 0 and script.stdout.starts_with("#!/bin/sh")
  })
}

test "a folder that no star matches is still a gap" {
  stdout = clean_json(["r1", "r2", "shared"], [step("r1"), step("r2")], missing: ["shared/public"])
  with_tool(() => {
    build_polls("public/", beside: failed_builds + ["shared/app.log"])
    expect survey_with("--root public --ignore 'tmp.*' --format json", "r1\nr2\n")
      == CommandResult { exit_code: 3, stdout }
  })
}

test "a star's NAME has to match the whole name, in the same case" {
  with_tool(() => expect_ignored(["tmp.*"], left_out: ["tmp.", "tmp.x7Qa"], kept: [
    "Tmp.1", "old-tmp.1", "tmp", "tmpx1",
  ]))
}

test "stars go anywhere, and NAMEs may overlap or match nothing" {
  with_tool(
    () => expect_ignored(
      ["*-old*", "*.part", ".**", "none*", "ab*ba"],
      left_out: ["r1-old", "r1-old-2", ".r2.part", "r3.part.part", "abba"],
      kept: ["aba", "r4.parts"],
    )
  )
}

test "every character but a star stands for itself" {
  with_tool(
    () => expect_ignored(["t?*", "[ab]*", "c\\*"], left_out: ["t?1", "[ab]1", "c\\1"], kept: [
      "a1", "c*", "tx1",
    ])
  )
}

test "many stars against a long name don't hold the survey up" {
  long = "a".repeat(200)
  with_tool(() => expect_ignored(["*a".repeat(20) + "*b"], left_out: ["{long}b"], kept: [long]))
}

test "a star matches nothing inside a release, and --skip takes it literally" {
  with_tool(() => {
    for name in ["r1/index.html", "r1/tmp.notes", "r1/tmp.d/x", "tmp.1/index.html"] {
      build(name, name, 1)
    }

    expect survey_with("--ignore '*tmp.*' --skip '/tmp.*' --format json", "r1\n")
      == CommandResult { exit_code: 0, stdout: clean_json(["r1"], [step("r1", downloads: 3)]) }
  })
}

test "a star may match a logged release that's gone, which is still listed" {
  with_tool(() => {
    build_polls("public/", beside: failed_builds)
    spelled_out = survey_with("--root public --ignore tmp.x7Qa --ignore tmp.B2", "tmp.0\nr1\n")
    expect spelled_out.exit_code == 0 and spelled_out.stdout.contains("not retained: tmp.0\n")
    expect survey_with("--root public --ignore 'tmp.*'", "tmp.0\nr1\n") == spelled_out
  })
}
