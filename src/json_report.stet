// The report for other programs to read. It leaves nothing out, and its times are Unix seconds.
import json { Json }
import ./analysis { Analysis }
import ./findings
import ./site { File, Time }
import ./survey { Survey }

data Report {
  releases: List<Text>,
  live: Text,
  not_retained: List<Text>,
  gaps: List<Gap>,
  collisions: List<Collision>,
  remembered: List<Clash>?,  // left out unless there's a record
  churn: List<Churn>,
  replay: List<Step>,
  wasted_bytes: Int,
  most_wasted_bytes: Int,
  changes: List<Change>,
}

Report is Json

data Gap { path: Text, reason: Text }

// Each version is a list of the releases that have it.
data Collision { address: Text, size: Int, time: Time, versions: List<List<Text>> }

data Clash { address: Text, release: Text, size: Int, time: Time, seen: Time }

data Churn { address: Text, wasted_bytes: Int, most_wasted_bytes: Int, versions: List<Version> }
data Version { size: Int, times: Map<Text, Time> }  // The times are by release.

data Step {
  number: Int,
  release: Text,
  kind: Text,
  downloads: Int,
  needless: Int,
  wasted_bytes: Int,
  stale: Int,
}

data Change { address: Text, release: Text, from: Time, to: Time }

pub fn text(surveyed: Survey, analyzed: Analysis, has_record: Bool) -> Text {
  waste = analyzed.replay.total_waste()
  clashes = analyzed.clashes.map(clash => Clash.of(surveyed, clash))
  report = Report {
    releases: surveyed.releases,
    live: surveyed.releases[surveyed.history.live()],
    not_retained: surveyed.history.missing,
    gaps: surveyed.gaps.map(gap => Gap { path: gap.path, reason: gap.reason }),
    collisions: analyzed.collisions.map(collision => Collision.of(surveyed, collision.versions)),
    remembered: if has_record { clashes } else { none },
    churn: analyzed.churns.map(churn => Churn {
      address: surveyed.addresses[churn.address],
      wasted_bytes: churn.waste.regular,
      most_wasted_bytes: churn.waste.most,
      versions: churn.versions.map(files => Version.of(surveyed, files)),
    }),
    replay: analyzed.replay.steps.map(step => Step {
      number: step.deployment.number,
      release: surveyed.releases[step.deployment.release],
      kind: step.deployment.kind.name,
      downloads: step.downloaded,
      needless: step.needless,
      wasted_bytes: step.wasted_bytes,
      stale: step.stale,
    }),
    wasted_bytes: waste.regular,
    most_wasted_bytes: waste.most,
    changes: analyzed.changes.map(change => Change {
      address: surveyed.addresses[change.file.address],
      release: surveyed.releases[change.file.release],
      from: change.file.time,
      to: change.to,
    }),
  }

  json.encode(report) + "\n"
}

fn Collision.of(surveyed: Survey, versions: [List<File>]) -> Collision {
  first = versions[0][0]
  Collision {
    address: surveyed.addresses[first.address],
    size: first.content.size,
    time: first.time,
    versions: versions.map(files => files.map(file => surveyed.releases[file.release])),
  }
}

fn Clash.of(surveyed: Survey, clash: findings.Clash) -> Clash {
  Clash {
    address: surveyed.addresses[clash.file.address],
    release: surveyed.releases[clash.file.release],
    size: clash.file.content.size,
    time: clash.file.time,
    seen: clash.seen,
  }
}

fn Version.of(surveyed: Survey, files: [File]) -> Version {
  Version {
    size: files[0].content.size,
    times: Map.of(files, file => (surveyed.releases[file.release], file.time)),
  }
}
