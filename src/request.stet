// What a survey is asked to do, and every reason to refuse its log, --new or --ignore.
import ./deployments { DeploymentLog, can_log, is_path }
import ./ignoring { is_ignored }
import ./top_folder { Top }
import ./walk { Scope }

pub data Request {
  log: DeploymentLog,
  new: Text? = none,         // the release that's about to go live
  ignored: List<Text> = [],  // each NAME that --ignore gave
  scope: Scope = Scope {},
  is_for_record: Bool = false,
}

pub type Refusal =
  | new_unloggable(Text)
  | new_ignored(Text)
  | logged_ignored(Text)
  | comment_is_name(Text)
  | new_missing(Text)
  | slash_in_name(Text)
  | empty_log
  | live_release_missing(Text)

// `folder` is RELEASES, as the user wrote it.
pub fn Refusal.reason(self, folder: Str) -> Text {
  match self {
    :new_unloggable(name) => "--new names '{name}', which the log couldn't hold"
    :new_ignored(name) => "--new names '{name}', so --ignore can't leave it out"
    :logged_ignored(name) => "the log names {name}, so --ignore can't leave it out"
    :comment_is_name(line) =>
      "the log's line {line} is a comment, but also a folder or link in {folder}"
    :new_missing(name) => "--new names '{name}', which isn't a folder or link in {folder}"
    :slash_in_name(line) => "the log has the line {line}, but a release's name can't have a / in it"
    :empty_log => "the log has no deployments"
    :live_release_missing(name) => "the log ends with {name}, which isn't a release in {folder}"
  }
}

pub data Accepted { top: Top, releases: List<Text> }

// Opens the releases folder and chooses the releases to survey, or else refuses. Only the first
// fault is reported, so the order of these checks decides what the user is told.
pub fn Request.accept(self, folder: Path) -> Accepted {
  if @new is some(name) {
    if not can_log(name) { fail Refusal.new_unloggable(name) }
    if is_ignored(name, @ignored) { fail Refusal.new_ignored(name) }
  }

  // A NAME that spells out a logged release is refused even once that release is gone.
  @refuse_if_logged(@ignored)

  named = if @new is some(name) { @log.names + [name] } else { @log.names }
  top = Top.open(folder, named)
  if top.folders_and_links(@log.comments).first() is some(line) {
    fail Refusal.comment_is_name(line)
  }

  releases = @releases_in(top)
  if @new is some(name) and not releases.has(name) { fail Refusal.new_missing(name) }
  if @log.names.first_where(name => is_path(name)) is some(line) {
    fail Refusal.slash_in_name(line)
  }

  // Old releases are routinely deleted, but if the live one isn't there, this is the wrong log or
  // the wrong folder.
  live = @log.names.last() else fail Refusal.empty_log
  if not releases.has(live) { fail Refusal.live_release_missing(live) }

  Accepted { top, releases }
}

// Reports list releases in this order: as they first went live, and then the rest by name.
pub fn Request.releases_in(self, top: Top) -> List<Text> {
  // Just the folders with an ignored name are left out.
  claim if succeeds {
    last Top.release_names returned found and every name: Text {
      result.has(name) == (found.has(name) and not is_ignored(name, @ignored))
    }
  }

  // No star hides a deployed release, whatever it matches.
  claim if succeeds {
    last Top.release_names returned found
      and every name in @log.names { result.has(name) == found.has(name) }
  }

  present = top.release_names()
  @refuse_if_logged(present.filter(name => is_ignored(name, @ignored)))
  releases = present.filter(name => not is_ignored(name, @ignored))
  releases.sorted_by(name => @log.names.find(name) else @log.names.size)
}

// Keeps --ignore from leaving out a release that was deployed.
fn Request.refuse_if_logged(self, left_out: [Text]) {
  names = Set.of(left_out)
  if @log.names.first_where(each => names.has(each)) is some(name) {
    fail Refusal.logged_ignored(name)
  }
}
