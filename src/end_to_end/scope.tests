// How --root, --skip and --new change what is surveyed.
import file_details
import server/scenarios { CommandResult }
import ../fake_site { build, build_polls }
import ../main { survey_with, with_tool }
import ./outputs { clean_json, clean_report, record_of, step }

with scenarios

test "--root and --skip choose what's surveyed" {
  with_tool(() => {
    for name in ["build.log", "public/up/x", "public/upper"] {
      build("a/{name}", "1", 1)
      build("b/{name}", "2", 1)
    }

    file_details.make_symlink("/srv/shared", "site/b/public/media")
    result = survey_with("--root public/ --skip /up/ --skip media", "a\nb")
    expect result.exit_code == 1
    expect result.stdout.contains("1 collision\n  /upper: 1 byte")

    // Neither can make an empty survey look like a clean one.
    expect survey_with("--root pubilc", "a\nb").exit_code == 3
    expect survey_with("--skip /", "a\nb").exit_code == 2

    // This would compare one release with itself.
    expect survey_with("--root ../a/public", "a\nb").exit_code == 2
  })
}

test "the last --root and the last --format count" {
  options = "--root www --format script --root public/ --format json --skip up/"
  stdout = clean_json(["r1"], [step("r1", downloads: 2)])
  with_tool(() => {
    for name in ["public/index.html", "public/up/photo.jpg", "public/update.html", "build.log"] {
      build("r1/{name}", name, 1)
    }

    expect survey_with(options, "r1\n") == CommandResult { exit_code: 0, stdout }
  })
}

test "a link through current makes the survey incomplete, unless it's skipped" {
  reason = "it goes through current, which may have led elsewhere"
  with_tool(() => {
    build("r1/monday.html", "Mon", 1)
    build("r2/tuesday.html", "Tue", 1)
    file_details.make_symlink("r2", "site/current")
    file_details.make_symlink("../current/monday.html", "site/r1/latest")
    file_details.make_symlink("../current/tuesday.html", "site/r2/latest")
    result = survey_with("", "r1\nr2")
    expect result.exit_code == 3 and result.stdout.contains("INCOMPLETE: 2 paths")
    expect result.stdout.contains("  r1/latest: {reason}\n  r2/latest: {reason}\n")

    stderr = "unchanged: no script, as the survey is incomplete: r1/latest: {reason}\n"
    expect survey_with("--format script", "r1\nr2") == CommandResult { exit_code: 3, stderr }
    expect survey_with("--skip /latest", "r1\nr2").exit_code == 0
  })
}

test "--new may name a logged release, and adds nothing to the replay" {
  log = "# moved on 2026/11/01\nold-1\nr1\n#2\n# r2\nr2\n"
  stdout = clean_report
    .replace("is r2.\n", "is r2.\nDeployed, but not retained: old-1\n")
    .replace("2  r2", "3  r2")
    .replace("1  r1", "2  r1")
  with_tool(() => {
    build_polls()
    expect survey_with("--new r1 --ignore 'old-*'", log) == CommandResult { exit_code: 0, stdout }
  })
}

test "a new release that's a link is followed, and takes the times that readers hold" {
  with_tool(() => {
    build("r1/x", "same", 5)
    build("builds/b/x", "same", 9)
    file_details.make_symlink("builds/b", "site/next")
    file_details.make_symlink("../../next/x", "site/builds/b/y")
    result = survey_with("--new next --ignore builds --format script", "r1\n")
    expect result.exit_code == 1 and result.stdout.ends_with("\nset_time @5 \\\n  ./next/y\n")
  })
}

test "--new adds nothing to a record" {
  with_tool(() => {
    build_polls(beside: ["r2/results.html"])
    expect survey_with("--new r2 --skip /index.html --format record", "r1\n")
      == CommandResult { exit_code: 0, stdout: record_of([]) }
  })
}
