import ./deployments
import ./samples { sample }

fn survey_of(files: [File], log: Str) -> Survey {
  releases: List<Text> = ["a", "b", "c"]
  Survey {
    releases,
    roots: releases,
    addresses: ["/z", "/y", "/x"],
    states: [],
    files,
    history: deployments.History.of(deployments.parse(log).names, releases),
    gaps: [],
  }
}

test "the live release keeps its time, after a rollback and before the next deployment" {
  files = [sample(0, "a", 10), sample(1, "a", 20), sample(2, "a", 30)]
  expect analyze(survey_of(files, "a\nb\na"), 100).changes
    == [Change { file: files[1], to: 10 }, Change { file: files[2], to: 10 }]
}

test "of two new times, the live version gets the later" {
  files = [sample(0, "a", 1), sample(1, "b", 1)]
  expect analyze(survey_of(files, "a\nb"), 100).changes.map(change => change.to) == [99, 100]
}

test "the most wasteful address comes first, and ties go by name" {
  var files = List<File>()
  for address, text in ["aaa", "a", "a"] {
    files.extend([sample(0, text, 1, address), sample(1, text, 2, address)])
  }

  expect analyze(survey_of(files, "a\nb"), 100).churns.map(churn => churn.address) == [0, 2, 1]
}

test "collisions go by the name of their address" {
  files = [0, 1, 2].flat_map(address => [sample(0, "a", 1, address), sample(1, "b", 1, address)])
  found = analyze(survey_of(files, "a\nb"), 100).collisions
  expect found.map(collision => collision.versions[0][0].address) == [2, 1, 0]
}

expect analyze(survey_of([sample(0, "a", 1), sample(1, "b", 2)], "a\nb"), 100).is_clean()
