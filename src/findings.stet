// Compares every version of an address with every other, whatever order they were deployed in,
// since a reader may skip any number of releases.
import ./site { Content, File, Sighting, Time, churn, clash, collide }

// Returns each group of files that have one address, size and time, but not one content.
pub fn collisions(files: [File]) -> List<List<File>> {
  // No collision is missed.
  claim every a in files {
    every b in files {
      if collide(a, b) {
        any group in result { group.has(a) and group.has(b) }
      }
    }
  }

  // There are no false alarms.
  claim every group in result {
    every a in group {
      files.has(a) and any b in group { collide(a, b) }
    }
  }

  claim every group in result {
    group.size > 0 and every file in group { file.stamp() == group[0].stamp() }
  }

  files
    .group_by(file => file.stamp())
    .values()
    .filter(group => group.any(file => file.content != group[0].content))
}

// Returns each group of files that have one address and content, but not one time.
pub fn churned_versions(files: [File]) -> List<List<File>> {
  // No needless download is missed.
  claim every a in files {
    every b in files {
      if churn(a, b) {
        any group in result { group.has(a) and group.has(b) }
      }
    }
  }

  // There are no false alarms.
  claim every group in result {
    every a in group {
      files.has(a) and any b in group { churn(a, b) }
    }
  }

  claim every group in result {
    group.size > 0 and every file in group {
      file.address == group[0].address and file.content == group[0].content
    }
  }

  files
    .group_by(file => (file.address, file.content))
    .values()
    .filter(group => group.any(file => file.time != group[0].time))
}

// A file, and when other contents were last seen behind its size and time.
pub data Clash { file: File, seen: Time }

pub fn clashes(files: [File], sightings: [Sighting]) -> List<Clash> {
  claim shows_clashes(result, files, sightings)

  by_stamp = sightings.group_by(sighting => sighting.stamp())
  prove every sighting in sightings { by_stamp[sighting.stamp()].has(sighting) }
  files.filter_map(file => Clash {
    file,
    seen: try last_seen_other(try by_stamp.get(file.stamp()), file.content),
  })
}

// Returns when anything but `content` was last seen among these sightings.
fn last_seen_other(sightings: [Sighting], content: Content) -> Time? {
  claim every other in sightings {
    if other.content != content { result is some(seen) and other.seen <= seen }
  }

  claim if result is some(seen) {
    any other in sightings { other.content != content and other.seen == seen }
  }

  sightings.filter(other => other.content != content).map(other => other.seen).max()
}

// Every file that clashes is listed, and no other, with the latest sighting that it clashes with.
pub spec fn shows_clashes(listed: [Clash], files: [File], sightings: [Sighting]) -> Bool {
  (every file in files {
    every sighting in sightings {
      if clash(file, sighting) {
        any found in listed { found.file == file }
      }
    }
  })
    and every found in listed {
      files.has(found.file)
        and (any sighting in sightings {
          clash(found.file, sighting) and sighting.seen == found.seen
        })
        and every sighting in sightings {
          if clash(found.file, sighting) { sighting.seen <= found.seen }
        }
    }
}
