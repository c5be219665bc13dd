// Builds a releases folder, called site, on a test's fake disk.
import file_details
import system { FileTime }
import server/scenarios { write_file }

pub fn in_site(name: Str) -> Path {
  site: Path = "site"
  site.inside(name) else panic("the test's path is below site")
}

pub fn set_time(name: Str, seconds: Int, nanos: Int = 0) {
  time = FileTime.from_seconds(seconds, nanos)
  file_details.set_times(in_site(name), time, time)
}

// This is for tests that run main. `write_file` lets a thorough run damage the file.
pub fn build(name: Str, text: Str, seconds: Int) {
  write_file("site/{name}", text)
  set_time(name, seconds)
}

// Builds two releases with nothing wrong, each with one page in the folder `root`, and then any
// files that lie beside them.
pub fn build_polls(root: Str = "", second: Str = "r2", beside: [Text] = []) {
  build("r1/{root}index.html", "Polls close at 8\n", 1)
  build("{second}/{root}index.html", "Polls close at 10\n", 1)
  for name in beside { build(name, "Polls\n", 1) }
}

// Files for `beside`.
pub const failed_builds: List<Text> = ["tmp.x7Qa/build.log", "tmp.B2/public/index.html"]

// Builds a site that has every kind of finding, with `news_log`.
pub fn build_news_site() {
  for (release, script, page, seconds) in [
    ("r1", "v=1", "Rain", 60),
    ("r2", "v=22", "Snow", 120),
    ("r3", "v=3", "Rain", 180),
  ] {
    build("{release}/app.js", script, 1)
    build("{release}/index.html", page, seconds)
    build("{release}/img/logo.png", "x".repeat(2000), seconds)
  }

  build("r4/app.js", "v=44", 1)
}

pub const news_log = "r0\nr1\nr2\nr3\nr2\n"
