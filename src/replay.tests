import ./samples { sample }

fn deployed(releases: [Size]) -> List<Deployment> {
  List.filled_by(releases.size, at => Deployment {
    number: at + 1,
    release: releases[at],
    kind: :new,
  })
}

test "a rollback wastes the bytes again" {
  files = [
    sample(0, "aaa", 1),
    sample(1, "aaa", 2),
    sample(0, "a", 1, address: 1),
    sample(1, "b", 1, address: 1),
  ]
  replayed = replay(files, deployed([0, 1, 0]))
  expect replayed.steps.map(step => (step.downloaded, step.needless, step.wasted_bytes, step.stale))
    == [(2, 0, 0, 0), (1, 1, 3, 1), (1, 1, 3, 0)]
  expect replayed.total_waste() == Waste { regular: 6, most: 6 }
}

test "a reader keeps a copy while its address is gone" {
  files = [sample(0, "a", 1), sample(2, "b", 1)]
  expect replay(files, deployed([0, 1, 2])).steps.map(step => step.stale) == [0, 0, 1]
}

test "a release that was never live wastes nothing" {
  expect replay([sample(0, "a", 1), sample(1, "a", 2)], deployed([0])).waste.is_empty()
}

test "a trap may need a skipped release, and needs two live versions" {
  collision = [sample(0, "a", 1), sample(2, "b", 1)]
  order = deployed([0, 2, 1, 0, 0])
  expect latest_trap(collision, order) == Trap { cached_at: order[1], fooled_at: order[3] }
  expect latest_trap(collision, deployed([0, 1, 0])) is none
  expect latest_trap(collision, deployed([1])) is none
}
