// Reads the log that says in which order the releases went live.
import system

pub type Kind =
  | new       // a release that hasn't been live before
  | rollback  // a release that first went live before the one that it replaces
  | redeploy  // any other release that has been live before

// `number` counts the log's entries from 1, including those whose release is gone.
pub data Deployment { number: Size, release: Size, kind: Kind }

pub data History {
  deployments: List<Deployment>,
  missing: List<Text>,  // names in the log that aren't retained releases
}

pub type LogError =
  | empty
  | live_release_missing(Text)
  | names_ignored(Text)
  | slash_in_name(Text)
  | comment_is_name(Text)

// Returns the release that each entry of the log names, oldest first.
pub fn logged_names(log: [u8]) -> List<Text> {
  system.decode_file_name(log)
    .lines()
    .map(line => Text(line.trim()))
    .filter(name => not name.is_empty() and not is_comment(name))
}

// Whether a line with just this name would be accepted, and read back as it.
pub fn can_log(name: Str) -> Bool {
  not name.has('/') and logged_names(system.raw_name_bytes(name)) == [Text(name)]
}

// Returns the log's comments, each with and without the spaces around it.
pub fn comments(log: [u8]) -> Set<Text> {
  text = system.decode_file_name(log)
  lines = text.lines().filter(line => is_comment(line))
  Set.of(lines.map(line => Text(line)) + lines.map(line => Text(line.trim())))
}

fn is_comment(line: Str) -> Bool { line.trim_start().starts_with("#") }

// Old releases are routinely deleted, but if the live one isn't there, this is the wrong log or the
// wrong folder.
pub fn History.of(names: [Text], releases: [Text]) -> History {
  // A path would pass for a release that was deleted.
  if names.first_where(each => each.has('/')) is some(path) { fail LogError.slash_in_name(path) }

  live = names.last() else fail LogError.empty
  if not releases.has(live) { fail LogError.live_release_missing(live) }

  var deployments = List<Deployment>(), missing = Set<Text>(), debuts = Map<Text, Size>()
  var previous_debut: Size = 0
  for at, name in names {
    debut = debuts.get(name) else at
    debuts[name] = debut
    kind: Kind = if debut == at {
      :new
    } else if debut < previous_debut {
      :rollback
    } else {
      :redeploy
    }

    previous_debut = debut
    if releases.find(name) is some(release) {
      deployments.push(Deployment { number: at + 1, release, kind })
    } else {
      missing.add(name)
    }
  }

  History { deployments, missing: missing.keys() }
}

// Returns the release that's being served now.
pub fn History.live(self) -> Size { @deployments[@deployments.size - 1].release }

// Returns the number of the release's latest deployment, or none if it has never been live.
pub fn History.last_deployment(self, release: Size) -> Size? {
  @deployments.last_where(deployment => deployment.release == release)?.number
}
