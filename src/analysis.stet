// Puts the findings, the replay and the proposal together, in the order that reports give them.
import ./findings
import ./proposal
import ./replay { Replay, Trap, Waste }
import ./site { File, Time }
import ./survey { Survey }

// Files that share an address, a size and a time, grouped by their contents.
pub data Collision { versions: List<List<File>>, trap: Trap? }

// The versions of an address that have more than one time.
pub data Churn { address: Size, versions: List<List<File>>, waste: Waste }

pub data Change { file: File, to: Time }

pub data Analysis {
  collisions: List<Collision>,  // by address
  churns: List<Churn>,          // the most wasteful first
  replay: Replay,
  changes: List<Change>,  // by address, and then by release
}

pub fn analyze(surveyed: Survey, now: Time, retired: [Time] = []) -> Analysis {
  deployed = surveyed.history.deployments
  replayed = replay.replay(surveyed.files, deployed)

  var collisions = findings.collisions(surveyed.files).map(files => Collision {
    versions: files.group_by(file => file.content).values(),
    trap: replay.latest_trap(files, deployed),
  })

  collisions.sort_by(collision => surveyed.addresses[collision.versions[0][0].address][..])

  var churns = findings.churned_versions(surveyed.files)
    .group_by(files => files[0].address)
    .map((address, versions) => Churn {
      address,
      versions,
      waste: replayed.waste.get(address) else Waste {},
    })

  churns.sort_by(
    churn => (-churn.waste.regular, -churn.waste.most, surveyed.addresses[churn.address][..])
  )

  Analysis { collisions, churns, replay: replayed, changes: changes_for(surveyed, now, retired) }
}

pub fn Analysis.is_clean(self) -> Bool {
  @collisions.is_empty() and @churns.is_empty() and @changes.is_empty()
}

fn changes_for(surveyed: Survey, now: Time, retired: [Time]) -> List<Change> {
  // The times that were served most recently are the ones that most browsers hold, so the proposal
  // prefers them. Releases that have never been live come last.
  recency = List.filled_by(
    surveyed.releases.size,
    release => surveyed.history.last_deployment(release) else 0,
  )
  var files = surveyed.files
  files.sort_by_int(file => -recency[file.release])

  var changes = List<Change>()
  for at, time in proposal.propose(files, now, retired) {
    if time != files[at].time { changes.push(Change { file: files[at], to: time }) }
  }

  changes.sort_by(change => (surveyed.addresses[change.file.address][..], change.file.release))
  changes
}
