import ./samples { sample }

test "different contents behind one size and time collide, even releases apart" {
  files = [sample(0, "a", 1), sample(1, "cc", 1), sample(2, "b", 1), sample(3, "a", 1)]
  expect collisions(files) == [[files[0], files[2], files[3]]]
  expect churned_versions(files).is_empty()
}

test "identical contents with different times are churned, even releases apart" {
  files = [sample(0, "a", 1), sample(1, "b", 2), sample(2, "a", 3)]
  expect churned_versions(files) == [[files[0], files[2]]]
  expect collisions(files).is_empty()
}

test "different addresses are never compared" {
  files = [sample(0, "a", 1), sample(0, "b", 1, address: 1), sample(0, "a", 2, address: 2)]
  expect collisions(files).is_empty() and churned_versions(files).is_empty()
}
