// The report for people to read.
import printf
import unicode
import ./analysis { Analysis, Change, Churn, Collision }
import ./deployments { Deployment }
import ./findings { Clash }
import ./replay { Step }
import ./site { File, Time }
import ./survey { Survey }
import ./time_text { show_time }

// How many entries a section shows, unless the user asks for them all.
const short_list = 10

type Writer { surveyed: read Survey, shows_all: Bool, out: Text = "" }

pub fn text(surveyed: Survey, analyzed: Analysis, has_record: Bool, shows_all: Bool) -> Text {
  var writer = Writer { surveyed, shows_all }
  writer.overview()
  writer.gaps()
  writer.collisions(analyzed.collisions)
  if has_record { writer.clashes(analyzed.clashes) }
  writer.churns(analyzed.churns)
  writer.replay(analyzed.replay)
  writer.changes(analyzed.changes)
  writer.retirement(analyzed.collisions)
  writer.out
}

// File names may hold anything, including a terminal's escapes.
fn Writer.line(edit self, line: Str) { @out.add("{printf.replace_control_chars(line)}\n") }

fn Writer.heading(edit self, title: Str) { @out.add("\n{title}\n") }

fn Writer.entries<T>(edit self, items: [T], write: fn(edit Writer, T)) {
  shown = if @shows_all { items[..] } else { items.first_items(short_list) }
  for item in shown { write(edit self, item) }
  if shown.size < items.size {
    @line("  and {(items.size - shown.size).with_commas()} more, which --all shows")
  }
}

fn Writer.overview(edit self) {
  releases = @surveyed.releases
  history = @surveyed.history
  @line(
    "Surveyed {count(@surveyed.files.size, "file")} at {addresses(@surveyed.addresses.size)} in {count(releases.size, "release")}. The live one is {releases[history.live()]}."
  )

  var never_live = List<Text>()
  for release, name in releases {
    if history.last_deployment(release) is none { never_live.push(name) }
  }

  if not never_live.is_empty() {
    @line("Compared, but never deployed: {never_live.join(", ")}")
  }

  if not history.missing.is_empty() {
    latest = history.missing.last_items(if @shows_all { history.missing.size } else { short_list })
    earlier = history.missing.size - latest.size
    lead = if earlier > 0 { "{earlier.with_commas()} more, and then " } else { "" }
    @line("Deployed, but not retained: {lead}{latest.join(", ")}")
  }
}

fn Writer.gaps(edit self) {
  gaps = @surveyed.gaps
  if gaps.is_empty() { return }
  @heading(
    "INCOMPLETE: {count(gaps.size, "path")} couldn't be surveyed, so what follows may be wrong"
  )
  @entries(gaps, (edit writer, gap) => writer.line("  {gap.path}: {gap.reason}"))
}

fn Writer.collisions(edit self, collisions: [Collision]) {
  @heading("Changed but looks unchanged: {count(collisions.size, "collision")}")
  @entries(collisions, (edit writer, collision) => writer.collision(collision))
}

fn Writer.collision(edit self, collision: Collision) {
  file = collision.versions[0][0]
  @line("  {@surveyed.addresses[file.address]}: {bytes(file.content.size)}, {show_time(file.time)}")
  for at, version in collision.versions {
    @line("    version {at + 1} in {@release_list(version)}")
  }

  trap = collision.trap else return @line("    No two of these versions have been live yet.")
  @line(
    "    A reader who downloads it at {@label(trap.cached_at)} and returns at {@label(trap.fooled_at)} keeps the wrong version."
  )
}

fn Writer.clashes(edit self, clashes: [Clash]) {
  @heading("Changed since it was served: {count(clashes.size, "file")}")
  @entries(clashes, (edit writer, clash) => {
    Clash { file, seen } = clash
    stamp = "{bytes(file.content.size)}, {show_time(file.time)}"
    writer.line("  {writer.name(file)}: {stamp}, other contents seen {show_time(seen)}")
  })
}

fn Writer.churns(edit self, churns: [Churn]) {
  @heading("Unchanged but looks changed: {addresses(churns.size)}")
  @entries(churns, (edit writer, churn) => writer.churn(churn))
}

fn Writer.churn(edit self, churn: Churn) {
  extra = if churn.waste.most > churn.waste.regular {
    ", or up to {churn.waste.most.with_commas()} by skipping releases"
  } else {
    ""
  }

  @line("  {@surveyed.addresses[churn.address]}: {bytes(churn.waste.regular)} wasted{extra}")
  for version in churn.versions {
    @line("    the same {bytes(version[0].content.size)}")
    for modified, files in version.group_by(file => file.time) {
      @line("      {show_time(modified)} in {@release_list(files)}")
    }
  }
}

fn Writer.replay(edit self, replayed: replay.Replay) {
  @heading("Replay, for a reader who fetches every address after every deployment")
  var rows: List<List<Text>> = [
    ["#", "release", "", "downloads", "needless", "wasted bytes", "stale"],
  ]
  for step in replayed.steps { rows.push(@row(step)) }
  for line in unicode.format_table(rows, [:right, :left, :left, :right, :right, :right, :right])
      .lines() {
    @line("  {line}")
  }

  waste = replayed.total_waste()
  @line(
    "  Wasted: {bytes(waste.regular)}. With the unluckiest skips at each address: {bytes(waste.most)}."
  )
}

fn Writer.row(self, step: Step) -> List<Text> {
  Deployment { number, release, kind } = step.deployment
  numbers =
    [step.downloaded, step.needless, step.wasted_bytes, step.stale].map(n => n.with_commas())
  ["{number}", @surveyed.releases[release], if kind is :new { "" } else { kind.name }] + numbers
}

fn Writer.changes(edit self, changes: [Change]) {
  @heading("Proposed times: {count(changes.size, "file")} to change")
  @entries(changes, (edit writer, change) => {
    Change { file, to } = change
    writer.line("  {writer.name(file)}: {show_time(file.time)} -> {show_time(to)}")
  })

  live = changes.count(change => change.file.release == @surveyed.history.live())
  if live > 0 {
    @line("  Readers will download {count(live, "live file")} once more.")
  }
}

// Once the proposal is applied, nothing on the disk shows that a flattened time was ever in use.
fn Writer.retirement(edit self, collisions: [Collision]) {
  by_time = collisions.group_by(collision => collision.versions[0][0].time).entry_list()
  commonest = by_time.max_by(entry => entry.value.size) else return
  @line("  Browsers remember old times. If the build keeps using this one, give later surveys")
  @line("  --retire {show_time(commonest.key)}")
}

fn Writer.name(self, file: File) -> Text {
  "{@surveyed.addresses[file.address]} in {@surveyed.releases[file.release]}"
}

fn Writer.release_list(self, files: [File]) -> Text {
  files.map(file => @surveyed.releases[file.release]).join(", ")
}

fn Writer.label(self, deployment: Deployment) -> Text {
  "#{deployment.number} ({@surveyed.releases[deployment.release]})"
}

fn count(n: Int, noun: Str) -> Text { n.with_noun(noun, "{noun}s") }
fn bytes(n: Int) -> Text { count(n, "byte") }
fn addresses(n: Int) -> Text { n.with_noun("address", "addresses") }
