// Gathers what's on the disk and in the log. This and its helpers are all that touch the site.
import ./contents { Hashed }
import ./deployments { History }
import ./listing { Gap, State }
import ./record { Entry }
import ./request { Accepted, Request }
import ./site { File, Sighting, Time, links_agree }
import ./walk

// The numbers in a File are positions in `releases`, `addresses` and `states`.
pub data Survey {
  releases: List<Text>,
  roots: List<Text>,  // the folder that each release serves
  addresses: List<Text>,
  states: List<State>,
  files: List<File>,
  history: History,
  gaps: List<Gap>,
  sightings: List<Sighting> = [],      // what the old record has at these addresses
  files_to_record: List<Hashed> = [],  // the logged releases' files, if the survey is for a record
}

// Returns the path below the releases folder that the server opens for a file. It may have links.
pub fn Survey.path_of(self, file: File) -> Text {
  "{@roots[file.release].trim_suffix("/")}{@addresses[file.address]}"
}

// Returns what this survey adds to a record.
pub fn Survey.entries(self, now: Time) -> List<Entry> {
  @files_to_record.map(each => Entry {
    address: @addresses[each.file.address],
    size: each.file.content.size,
    time: each.file.time,
    sha256: each.digest,
    seen: now,
  })
}

// `remembered` is what the old record has.
pub fn gather(folder: Path, asked: Request, remembered: [Entry] = []) -> Survey {
  // No file and no gap is lost on the way.
  claim if succeeds {
    last contents.identify(listed: walked) returned identified
      and result.files == identified.files
      and result.sightings == identified.sightings
      and result.files_to_record == identified.files_to_record
      and ((every gap: Gap {
        result.gaps.has(gap) == (walked.gaps + identified.gaps).has(gap)
      }) or walked.gaps.size + identified.gaps.size == 0)
  }

  // No gap is listed twice.
  claim if succeeds {
    every i in 0..result.gaps.size {
      every j in 0..i { result.gaps[i] != result.gaps[j] }
    }
  }

  claim before contents.identify(listed: walked) {
    last walk.list returned first and first == walked
  }

  // All of the old record is compared, and a new one gets just the deployed releases' files.
  claim before contents.identify(remembered: given) { given == remembered }
  claim if succeeds and asked.is_for_record {
    every file: File {
      result.files_to_record.any(each => each.file == file)
        == (result.files.has(file)
          and result.history.deployments.any(each => each.release == file.release))
    }
  }

  // A survey is only complete if a walk after the reading found just what the one before it did.
  claim if succeeds and result.gaps.is_empty() {
    after contents.identify(listed: walked) returned _ {
      last walk.list returned again and again == walked
    }
  }

  claim if succeeds { links_agree(result.files) }

  // A release that was ever deployed can't be ignored by its name, even once it's gone.
  claim if succeeds {
    every name in asked.log.names { not asked.ignored.has(name) }
  }

  // Each choice of releases is given the whole log, and just what --ignore said.
  claim before Request.releases_in(given, _) { given == asked }

  // The new release is one of those that are surveyed.
  claim if succeeds and asked.new is some(name) { result.releases.has(name) }

  Accepted { top, releases } = asked.accept(folder)
  history = History.of(asked.log.names, releases)
  listed = walk.list(top, releases, asked.scope)
  deployed = Set.of(history.deployments.map(deployment => deployment.release))
  releases_to_record = if asked.is_for_record { deployed } else { Set<Size>() }
  identified = contents.identify(top.folder, listed, remembered, releases_to_record)
  var gaps = listed.gaps + identified.gaps

  // A walk takes time, and misses whatever arrives or changes behind it.
  if gaps.is_empty() {
    gaps = listed.differences(walk.list(top, asked.releases_in(top), asked.scope))
  }

  Survey {
    releases,
    roots: listed.roots,
    addresses: listed.addresses(),
    states: listed.inodes.map(inode => inode.state),
    files: identified.files,
    history,
    gaps: Set.of(gaps).keys(),  // Links can lead to one gap by many ways.
    sightings: identified.sightings,
    files_to_record: identified.files_to_record,
  }
}
