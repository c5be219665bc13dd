// Reads the log that says in which order the releases went live.
import system

pub type Kind =
  | new       // a release that hasn't been live before
  | rollback  // a release that first went live before the one that it replaces
  | redeploy  // any other release that has been live before

// `number` counts the log's entries from 1, including those whose release is gone.
pub data Deployment { number: Size, release: Size, kind: Kind }

pub data History {
  deployments: List<Deployment>,
  missing: List<Text>,  // names in the log that aren't retained releases
}

pub data DeploymentLog {
  names: List<Text>,    // the release that each entry names, oldest first
  comments: Set<Text>,  // each both with and without the spaces around it
}

pub fn parse(bytes: [u8]) -> DeploymentLog {
  text = system.decode_file_name(bytes)
  var names = List<Text>(), comments = Set<Text>()
  for line in text.lines() {
    trimmed = line.trim()
    if trimmed.starts_with("#") {
      comments.extend([Text(line), Text(trimmed)])
    } else if not trimmed.is_empty() {
      names.push(trimmed)
    }
  }

  DeploymentLog { names, comments }
}

// Whether a line with just this name would be accepted, and read back as it.
pub fn can_log(name: Str) -> Bool {
  not is_path(name) and parse(system.raw_name_bytes(name)).names == [Text(name)]
}

// The log can't hold a path, which would pass for a release that was deleted.
pub fn is_path(name: Str) -> Bool { name.has('/') }

pub fn History.of(names: [Text], releases: [Text]) -> History {
  require names.last() is some(live) and releases.has(live)

  var deployments = List<Deployment>(), missing = Set<Text>(), debuts = Map<Text, Size>()
  var previous_debut: Size = 0
  for at, name in names {
    debut = debuts.get(name) else at
    debuts[name] = debut
    kind: Kind = if debut == at {
      :new
    } else if debut < previous_debut {
      :rollback
    } else {
      :redeploy
    }

    previous_debut = debut
    if releases.find(name) is some(release) {
      deployments.push(Deployment { number: at + 1, release, kind })
    } else {
      missing.add(name)
    }
  }

  History { deployments, missing: missing.keys() }
}

// Returns the release that's being served now.
pub fn History.live(self) -> Size { @deployments[@deployments.size - 1].release }

// Returns the number of the release's latest deployment, or none if it has never been live.
pub fn History.last_deployment(self, release: Size) -> Size? {
  @deployments.last_where(deployment => deployment.release == release)?.number
}
