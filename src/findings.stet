// Compares every version of an address with every other, whatever order they were deployed in,
// since a reader may skip any number of releases.
import ./site { File, Sighting, Time, churn, collide }

// Returns each group of files that have one address, size and time, but not one content.
pub fn collisions(files: [File]) -> List<List<File>> {
  // No collision is missed.
  claim every a in files {
    every b in files {
      if collide(a, b) {
        any group in result { group.has(a) and group.has(b) }
      }
    }
  }

  // There are no false alarms.
  claim every group in result {
    every a in group {
      files.has(a) and any b in group { collide(a, b) }
    }
  }

  claim every group in result {
    group.size > 0 and every file in group { file.stamp() == group[0].stamp() }
  }

  files
    .group_by(file => file.stamp())
    .values()
    .filter(group => group.any(file => file.content != group[0].content))
}

// Returns each group of files that have one address and content, but not one time.
pub fn churned_versions(files: [File]) -> List<List<File>> {
  // No needless download is missed.
  claim every a in files {
    every b in files {
      if churn(a, b) {
        any group in result { group.has(a) and group.has(b) }
      }
    }
  }

  // There are no false alarms.
  claim every group in result {
    every a in group {
      files.has(a) and any b in group { churn(a, b) }
    }
  }

  claim every group in result {
    group.size > 0 and every file in group {
      file.address == group[0].address and file.content == group[0].content
    }
  }

  files
    .group_by(file => (file.address, file.content))
    .values()
    .filter(group => group.any(file => file.time != group[0].time))
}

// A file, and when other contents were last seen behind its size and time.
pub data Clash { file: File, seen: Time }

pub fn clashes(files: [File], sightings: [Sighting]) -> List<Clash> {
  by_stamp = sightings.group_by(sighting => sighting.stamp())
  files.filter_map(file => {
    others = (try by_stamp.get(file.stamp())).filter(sighting => sighting.content != file.content)
    Clash { file, seen: (try others.max_by(sighting => sighting.seen)).seen }
  })
}
