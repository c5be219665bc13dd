// Gathers what's on the disk and in the log. This and its helpers are all that touch the site.
import ./contents { Hashed }
import ./deployments { History }
import ./ignoring { is_ignored }
import ./listing { Gap, Scope, State }
import ./record { Entry }
import ./site { File, Sighting, Time, links_agree }

// The numbers in a File are positions in `releases`, `addresses` and `states`.
pub data Survey {
  releases: List<Text>,
  roots: List<Text>,  // the folder that each release serves
  addresses: List<Text>,
  states: List<State>,
  files: List<File>,
  history: History,
  gaps: List<Gap>,
  sightings: List<Sighting> = [],  // what the old record has at these addresses
  to_record: List<Hashed> = [],    // the logged releases' files, if the survey is for a record
}

// Returns the path below the releases folder that the server opens for a file. It may have links.
pub fn Survey.path_of(self, file: File) -> Text {
  "{@roots[file.release].trim_suffix("/")}{@addresses[file.address]}"
}

// Returns what this survey adds to a record.
pub fn Survey.entries(self, now: Time) -> List<Entry> {
  @to_record.map(each => Entry {
    address: @addresses[each.file.address],
    size: each.file.content.size,
    time: each.file.time,
    sha256: each.digest,
    seen: now,
  })
}

// Why the release that --new names can't go live.
pub type NewError = missing(Text) | ignored(Text) | unloggable(Text)

pub fn gather(
  folder: Path,
  log: [u8],
  scope: Scope,
  ignored: [Text] = [],
  remembered: [Entry] = [],
  is_for_record: Bool = false,
  new: Text? = none,
) -> Survey {
  // No file and no gap is lost on the way.
  claim if succeeds {
    last contents.identify(listed: walked) returned identified
      and result.files == identified.files
      and result.sightings == identified.sightings
      and result.to_record == identified.to_record
      and ((every gap: Gap {
        result.gaps.has(gap) == (walked.gaps + identified.gaps).has(gap)
      }) or walked.gaps.size + identified.gaps.size == 0)
  }

  // No gap is listed twice.
  claim if succeeds {
    every i in 0..result.gaps.size {
      every j in 0..i { result.gaps[i] != result.gaps[j] }
    }
  }

  claim before contents.identify(listed: walked) {
    last listing.list returned first and first == walked
  }

  // All of the old record is compared, and a new one gets just the deployed releases' files.
  claim before contents.identify(remembered: given) { given == remembered }
  claim if succeeds and is_for_record {
    every file: File {
      result.to_record.any(each => each.file == file)
        == (result.files.has(file)
          and result.history.deployments.any(each => each.release == file.release))
    }
  }

  // A survey is only complete if a walk after the reading found just what the one before it did.
  claim if succeeds and result.gaps.is_empty() {
    after contents.identify(listed: walked) returned _ {
      last listing.list returned again and again == walked
    }
  }

  claim if succeeds { links_agree(result.files) }

  // A release that was ever deployed can't be ignored by its name, even once it's gone.
  claim if succeeds {
    last deployments.logged_names returned names and every name in names { not ignored.has(name) }
  }

  // Each choice of releases is given the whole log, and just what --ignore said.
  claim before releases_in(_, names, patterns) {
    last deployments.logged_names returned all_names and names == all_names and patterns == ignored
  }

  // The new release is one of those that are surveyed.
  claim if succeeds and new is some(name) { result.releases.has(name) }

  if new is some(name) {
    if not deployments.can_log(name) { fail NewError.unloggable(name) }
    if is_ignored(name, ignored) { fail NewError.ignored(name) }
  }

  logged = deployments.logged_names(log)
  if logged.first_where(each => ignored.has(each)) is some(name) {
    fail deployments.LogError.names_ignored(name)
  }

  top = listing.Top.open(folder, if new is some(name) { logged + [name] } else { logged })
  if top.folders_and_links(deployments.comments(log)).first() is some(name) {
    fail deployments.LogError.comment_is_name(name)
  }

  releases = releases_in(top, logged, ignored)
  if new is some(name) and not releases.has(name) { fail NewError.missing(name) }

  history = History.of(logged, releases)
  listed = listing.list(top, releases, scope)
  deployed = Set.of(history.deployments.map(deployment => deployment.release))
  to_record = if is_for_record { deployed } else { Set<Size>() }
  identified = contents.identify(top.folder, listed, remembered, to_record)
  var gaps = listed.gaps + identified.gaps

  // A walk takes time, and misses whatever arrives or changes behind it.
  if gaps.is_empty() {
    gaps = listed.differences(listing.list(top, releases_in(top, logged, ignored), scope))
  }

  Survey {
    releases,
    roots: listed.roots,
    addresses: listed.addresses(),
    states: listed.inodes.map(inode => inode.state),
    files: identified.files,
    history,
    gaps: Set.of(gaps).keys(),  // Links can lead to one gap by many ways.
    sightings: identified.sightings,
    to_record: identified.to_record,
  }
}

// Reports list releases in this order: as they first went live, and then the rest by name.
fn releases_in(top: listing.Top, logged: [Text], ignored: [Text]) -> List<Text> {
  // Just the folders with an ignored name are left out.
  claim if succeeds {
    last listing.Top.release_names returned found and every name: Text {
      result.has(name) == (found.has(name) and not is_ignored(name, ignored))
    }
  }

  // No star hides a deployed release, whatever it matches.
  claim if succeeds {
    last listing.Top.release_names returned found
      and every name in logged { result.has(name) == found.has(name) }
  }

  present = top.release_names()
  if logged.first_where(each => is_ignored(each, ignored) and present.has(each)) is some(name) {
    fail deployments.LogError.names_ignored(name)
  }

  releases = present.filter(name => not is_ignored(name, ignored))
  releases.sorted_by(name => logged.find(name) else logged.size)
}
