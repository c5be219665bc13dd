// How --retire, --now and the clock affect the proposed times.
import server/scenarios { run_command }
import ../fake_site { build }
import ../main { survey_with, with_tool }

with scenarios

// Surveys a site whose build gives every file this time, and passes on the report's advice.
fn expect_advice_to_retire(seconds: Int) {
  build("a/x", "1", seconds)
  build("b/x", "2", seconds)
  build("b/y", "3", seconds)
  first = survey_with("", "a\nb").stdout
  expect first.contains("2 files to change")

  advice = first.lines().last() else panic("the report has lines")
  second = survey_with(advice, "a\nb")
  expect second.stderr == "" and second.stdout.contains("3 files to change")
}

test "the report suggests retiring the time that has the most collisions" {
  with_tool(() => {
    for (name, seconds) in [("w", 1), ("x", 2), ("y", 2), ("z", 3)] {
      build("a/{name}", "1", seconds)
      build("b/{name}", "2", seconds)
    }

    expect survey_with("", "a\nb").stdout.ends_with("--retire 1970-01-01T00:00:02Z\n")
  })
}

test "a time in milliseconds that was taken for seconds can be retired" {
  with_tool(() => expect_advice_to_retire(1_798_761_600_000))
}

test "whatever time the report says to retire, --retire takes it" (seconds: Int) {
  with_tool(() => expect_advice_to_retire(seconds))
}

test "--retire keeps a new build from reviving a time that was fixed" {
  with_tool(() => {
    // Both of these had time 1 until the last fix, and some browsers still hold them that way.
    build("a/x", "1", 500)
    build("b/x", "2", 501)
    build("c/x", "3", 1)
    expect survey_with("", "a\nb").exit_code == 0

    result = survey_with("--retire 1970-01-01T00:00:01Z", "a\nb")
    expect result.exit_code == 1
    expect result.stdout.ends_with(
      "1 file to change\n  /x in c: 1970-01-01T00:00:01Z -> 2027-01-01T00:00:00Z\n"
    )
  })
}

test "every --retire counts, and stands for its whole second" {
  with_tool(() => {
    for (name, seconds) in [("a/w", -1), ("a/x", 0), ("a/y", 1)] { build(name, "1", seconds) }
    retired = ["1969-12-31T23:59:59.5Z", "1970-01-01T00:00:01Z", "2027-01-01T00:00:00Z"]
    result = survey_with(retired.map(time => "--retire {time} ").join("") + "--format script", "a")
    expect result.exit_code == 1 and result.stdout.count("set_time @") == 1
    expect result.stdout.ends_with("set_time @1798761599 \\\n  ./a/w \\\n  ./a/y\n")
  })
}

test "without --now, new times count back from the clock" {
  with_tool(() => {
    build("a/x", "1", 1)
    build("b/x", "2", 1)
    started = Clock.now().seconds()
    commands = run_command("site - --format script", input: "a\nb").stdout
    ended = Clock.now().seconds()
    expect [started, ended].any(
      now => commands.ends_with("@{now - 1} \\\n  ./a/x\nset_time @{now} \\\n  ./b/x\n")
    )
  })
}
