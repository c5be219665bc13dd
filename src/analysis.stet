// Puts the findings, the replay and the proposal together, in the order that reports give them.
import ./findings { Clash, shows_clashes }
import ./proposal
import ./replay { Replay, Trap, Waste }
import ./site { File, Sighting, Time, clash, collide, links_agree, never_clash }
import ./survey { Survey }

// Files that share an address, a size and a time, grouped by their contents.
pub data Collision { versions: List<List<File>>, trap: Trap? }

// The versions of an address that have more than one time.
pub data Churn { address: Size, versions: List<List<File>>, waste: Waste }

pub data Change { file: File, to: Time }

pub data Analysis {
  collisions: List<Collision>,  // by address
  clashes: List<Clash>,         // by address, and then by release
  churns: List<Churn>,          // the most wasteful first
  replay: Replay,
  changes: List<Change>,  // by address, and then by release
}

pub fn analyze(surveyed: Survey, now: Time, retired: [Time] = []) -> Analysis {
  proved require links_agree(surveyed.files)

  claim shows_collisions(result.collisions, surveyed.files)
  claim shows_clashes(result.clashes, surveyed.files, surveyed.sightings)
  claim shows_churn(result.churns, surveyed.files)
  claim mends(result.changes, surveyed.files, surveyed.sightings, retired)
  claim is_exact(result.changes, surveyed.files)
  claim result.is_clean() == needs_nothing(surveyed.files, surveyed.sightings, retired)

  replayed = replay.replay(surveyed.files, surveyed.history.deployments)
  Analysis {
    collisions: collisions_in(surveyed),
    clashes: clashes_in(surveyed),
    churns: churns_in(surveyed, replayed),
    replay: replayed,
    changes: changes_for(surveyed, now, retired),
  }
}

pub fn Analysis.is_clean(self) -> Bool {
  // Other claims use this, so it's pinned down too.
  claim result == (@collisions.size + @clashes.size + @churns.size + @changes.size == 0)

  @collisions.is_empty() and @clashes.is_empty() and @churns.is_empty() and @changes.is_empty()
}

fn collisions_in(surveyed: Survey) -> List<Collision> {
  claim shows_collisions(result, surveyed.files)

  var collisions = findings.collisions(surveyed.files).map(files => Collision {
    versions: versions_of(files),
    trap: replay.latest_trap(files, surveyed.history.deployments),
  })

  prove shows_collisions(collisions, surveyed.files)
  collisions.sort_by(collision => surveyed.addresses[collision.versions[0][0].address][..])
  collisions
}

fn versions_of(files: [File]) -> List<List<File>> {
  claim every file in files { is_among(result, file) }
  claim every version in result {
    version.size > 0
      and every file in version { files.has(file) and file.content == version[0].content }
  }

  claim are_distinct(result)

  files.group_by(file => file.content).values()
}

fn clashes_in(surveyed: Survey) -> List<Clash> {
  claim shows_clashes(result, surveyed.files, surveyed.sightings)

  findings.clashes(surveyed.files, surveyed.sightings)
    .sorted_by(found => (surveyed.addresses[found.file.address][..], found.file.release))
}

fn churns_in(surveyed: Survey, replayed: Replay) -> List<Churn> {
  claim shows_churn(result, surveyed.files)

  churned = findings.churned_versions(surveyed.files)
  by_address = churned.group_by(files => files[0].address)
  prove every version in churned { by_address[version[0].address].has(version) }
  prove every address, versions in by_address { is_real_churn(address, versions, surveyed.files) }
  var churns = by_address.map((address, versions) => Churn {
    address,
    versions,
    waste: replayed.waste.get(address) else Waste {},
  })

  prove every version in churned {
    any found in churns { found.versions.has(version) }
  }

  churns.sort_by(
    churn => (-churn.waste.regular, -churn.waste.most, surveyed.addresses[churn.address][..])
  )

  churns
}

fn changes_for(surveyed: Survey, now: Time, retired: [Time]) -> List<Change> {
  proved require links_agree(surveyed.files)

  claim mends(result, surveyed.files, surveyed.sightings, retired)
  claim is_exact(result, surveyed.files)
  claim if needs_nothing(surveyed.files, surveyed.sightings, retired) { result.is_empty() }

  files = most_recent_first(surveyed)
  prove links_agree(files)
  times = proposal.propose(files, now, retired, surveyed.sightings)
  changes = list_changes(files, times, surveyed.addresses)
  prove every i in 0..files.size { applied(changes, files[i]) == files[i].at(times[i]) }
  prove is_exact(changes, files)
  prove if needs_nothing(surveyed.files, surveyed.sightings, retired) {
    needs_nothing(files, surveyed.sightings, retired)
  }

  changes
}

// The times that were served most recently are the ones that most browsers hold, so the proposal
// prefers them. Releases that have never been live come last.
fn most_recent_first(surveyed: Survey) -> List<File> {
  claim every file in result { surveyed.files.has(file) }
  claim every file in surveyed.files { result.has(file) }

  recency = List.filled_by(
    surveyed.releases.size,
    release => surveyed.history.last_deployment(release) else 0,
  )
  var files = surveyed.files
  files.sort_by_int(file => -recency[file.release])
  files
}

fn list_changes(files: [File], times: [Time], addresses: [Text]) -> List<Change> {
  proved require times.size == files.size

  claim every i in 0..files.size {
    if times[i] != files[i].time { result.has(Change { file: files[i], to: times[i] }) }
  }

  claim every change in result {
    change.to != change.file.time
      and any i in 0..files.size { change.file == files[i] and change.to == times[i] }
  }

  var changes = List<Change>()
  for at, time in times {
    if time != files[at].time { changes.push(Change { file: files[at], to: time }) }
  }

  changes.sort_by(change => (addresses[change.file.address][..], change.file.release))
  changes
}

// Every two files that collide are in one Collision, and each file in one collides with another.
spec fn shows_collisions(collisions: [Collision], files: [File]) -> Bool {
  (every a in files {
    every b in files {
      if collide(a, b) {
        any found in collisions { is_among(found.versions, a) and is_among(found.versions, b) }
      }
    }
  })
    and every found in collisions {
      is_real_collision(found.versions, files) and are_distinct(found.versions)
    }
}

// One content isn't shown as two versions.
spec fn are_distinct(versions: [List<File>]) -> Bool {
  every i in 0..versions.size {
    every j in 0..i { versions[i].first()?.content != versions[j].first()?.content }
  }
}

spec fn is_among(versions: [List<File>], file: File) -> Bool {
  any version in versions { version.has(file) }
}

spec fn is_real_collision(versions: [List<File>], files: [File]) -> Bool {
  versions.size > 0 and every version in versions {
    version.size > 0 and every a in version {
      files.has(a)
        and a.content == version[0].content
        and any b in files { is_among(versions, b) and collide(a, b) }
    }
  }
}

// Every two files that churn are in one version of a Churn, and each file in one churns with
// another.
spec fn shows_churn(churns: [Churn], files: [File]) -> Bool {
  (every a in files {
    every b in files {
      if site.churn(a, b) {
        any found in churns {
          any version in found.versions { version.has(a) and version.has(b) }
        }
      }
    }
  }) and every found in churns { is_real_churn(found.address, found.versions, files) }
}

spec fn is_real_churn(address: Size, versions: [List<File>], files: [File]) -> Bool {
  versions.size > 0 and every version in versions {
    version.size > 0 and every a in version {
      files.has(a) and a.address == address and any b in version { site.churn(a, b) }
    }
  }
}

// A file as it is once the changes are made. A change reaches every name of its inode.
spec fn applied(changes: [Change], file: File) -> File {
  change = changes.first_where(each => each.file.inode == file.inode) else return file
  file.at(change.to)
}

// Once the changes are made, different contents at one address never have the same size and time,
// identical ones have the same time, a browser that filled its cache before isn't fooled, and no
// file has a retired time or clashes with the record.
spec fn mends(changes: [Change], files: [File], sightings: [Sighting], retired: [Time]) -> Bool {
  every a in files {
    not retired.has(applied(changes, a).time)
      and (every sighting in sightings { not clash(applied(changes, a), sighting) })
      and every b in files {
        not collide(applied(changes, a), applied(changes, b))
          and not site.churn(applied(changes, a), applied(changes, b))
          and not collide(applied(changes, a), b)
      }
  }
}

// The changes list every name whose time will change and no other, each with the time that it ends
// up with. So no two of them pull one inode different ways, and their order doesn't matter.
spec fn is_exact(changes: [Change], files: [File]) -> Bool {
  (every change in changes {
    files.has(change.file)
      and change.to != change.file.time
      and change.to == applied(changes, change.file).time
  })
    and every file in files {
      applied(changes, file) == file or any change in changes { change.file == file }
    }
}

spec fn needs_nothing(files: [File], sightings: [Sighting], retired: [Time]) -> Bool {
  never_clash(files, sightings) and every a in files {
    not retired.has(a.time) and every b in files { not collide(a, b) and not site.churn(a, b) }
  }
}
