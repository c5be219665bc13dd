// Plays the deployments back for readers who ask for every address.
import ./browser
import ./deployments { Deployment }
import ./site { File }

// What one deployment does to a regular reader, who visits after each one.
pub data Step {
  deployment: Deployment,
  downloaded: Size = 0,  // includes the needless ones
  needless: Size = 0,
  wasted_bytes: Int = 0,
  stale: Size = 0,
}

// The bytes that the regular reader downloads needlessly, and the most that any reader can. Only
// files that the survey has read in full can be needless, so these sums stay far from overflow.
pub data Waste { regular: Int = 0, most: Int = 0 }

pub data Replay {
  steps: List<Step>,
  waste: Map<Size, Waste>,  // for each address that has any
}

// A reader keeps their copy of an address through releases that don't have it.
pub fn replay(files: [File], deployments: [Deployment]) -> Replay {
  var steps = deployments.map(deployment => Step { deployment }), waste = Map<Size, Waste>()
  for address, versions in files.group_by(file => file.address) {
    visits = visits_to(versions, deployments)
    served = visits.map(visit => visit.file)
    var regular = 0
    for at, outcome in browser.visit(served) {
      steps[visits[at].step].count(outcome, served[at].content.size)
      if outcome is :needless { regular += served[at].content.size }
    }

    most = browser.most_wasted_bytes(served)
    if most > 0 { waste[address] = Waste { regular, most } }
  }

  Replay { steps, waste }
}

fn Step.count(edit self, outcome: browser.Outcome, size: Int) {
  match outcome {
    :downloaded => @downloaded += 1
    :needless => {
      @downloaded += 1
      @needless += 1
      @wasted_bytes += size
    }
    :stale => @stale += 1
    :kept => {}
  }
}

pub fn Replay.total_waste(self) -> Waste {
  each_address = @waste.values()
  Waste { regular: each_address.sum(it => it.regular), most: each_address.sum(it => it.most) }
}

// Two visits in a row, of which the second leaves the reader with the wrong version.
pub data Trap { cached_at: Deployment, fooled_at: Deployment }

// Returns the latest pair of visits that a collision fools, or none if no two of its versions have
// been live.
pub fn latest_trap(collision: [File], deployments: [Deployment]) -> Trap? {
  visits = visits_to(collision, deployments)
  for at in reverse 1..visits.size {
    if visits[at - 1].file.content != visits[at].file.content {
      return Trap {
        cached_at: deployments[visits[at - 1].step],
        fooled_at: deployments[visits[at].step],
      }
    }
  }

  none
}

type Visit { step: Size, file: File }

// Returns the deployments that serve one of these files, which all have one address.
fn visits_to(files: [File], deployments: [Deployment]) -> List<Visit> {
  by_release = Map.of(files, file => (file.release, file))
  var visits = List<Visit>()
  for step, deployment in deployments {
    if by_release.get(deployment.release) is some(file) { visits.push(Visit { step, file }) }
  }

  visits
}
