import ./findings
import ./samples { Few, Pick, files_of, sample }

test "a time that hid a change is taken from every version that had it" {
  expect propose([sample(0, "a", 1), sample(1, "b", 1), sample(2, "a", 1)], 100) == [100, 99, 100]
}

test "a churned version keeps its first safe time" {
  expect propose([sample(0, "a", 7), sample(1, "a", 5)], 100) == [7, 7]
  expect propose([sample(0, "a", 1), sample(1, "a", 5), sample(2, "b", 1)], 100) == [5, 5, 100]
}

test "a new time passes over those that other contents have, even in the future" {
  files = [sample(0, "a", 1), sample(1, "b", 1), sample(2, "c", 100), sample(3, "d", 9_999)]
  expect propose(files, 100) == [99, 98, 100, 9_999]
}

test "a link carries a new time to another address, and to the copies there" {
  files = [
    sample(0, "a", 1, inode: 0),
    sample(1, "b", 1, inode: 1),
    sample(0, "a", 1, address: 1, inode: 0),
    sample(1, "a", 1, address: 1, inode: 2),
    sample(2, "c", 100, address: 1, inode: 3),
    sample(0, "a", 1, address: 2, inode: 4),
  ]
  expect propose(files, 100) == [99, 100, 99, 99, 100, 1]
}

test "a retired time is neither kept nor given out" {
  expect propose([sample(0, "a", 1), sample(1, "a", 5), sample(2, "b", 1)], 100, [1, 100])
    == [5, 5, 99]
}

test "an inode with very many names is quick, when only the last of them collides" {
  var files = List.filled_by(50_000, address => sample(0, "a", 1, address, inode: 0))
  files.push(sample(1, "b", 1, address: 49_999, inode: 1))
  expect propose(files, 100) == List.filled(50_000, 100) + [99]
}

test "no files need no times" { expect propose([], 100).is_empty() }

test "a second survey finds nothing, and proposes nothing" (picks: List<Pick>, now: Few) {
  files = files_of(picks)
  times = propose(files, now)
  fixed = List.filled_by(files.size, i => files[i].at(times[i]))
  expect findings.collisions(fixed).is_empty() and findings.churned_versions(fixed).is_empty()
  expect propose(fixed, 500) == times
}

test "contents that are in no finding keep their times" (picks: List<Pick>, now: Few) {
  files = files_of(picks)
  troubled = (findings.collisions(files) + findings.churned_versions(files)).flat_map(g => g)
  for i, time in propose(files, now) {
    if troubled.all(file => file.content != files[i].content) { expect time == files[i].time }
  }
}

fn sighted(text: Str, time: Time, seen: Time, address: Size = 0) -> Sighting {
  Sighting { address, content: sample(0, text, time).content, time, seen }
}

test "a time that would clash is neither kept nor given out" {
  sightings = [sighted("b", 1, 0), sighted("b", 100, 0), sighted("cc", 99, 0)]
  expect propose([sample(0, "a", 1)], 100, [], sightings) == [99]
}

test "a version's own safe time comes before the record's" {
  sightings = [sighted("b", 1, 0), sighted("a", 7, 50)]
  expect propose([sample(0, "a", 1), sample(1, "a", 2)], 100, [], sightings) == [2, 2]
}

test "of the record's safe times, a version takes the one seen last, or the later on a tie" {
  files = [sample(0, "a", 1)]
  sightings = [
    sighted("b", 1, 0),
    sighted("a", 5, 10),
    sighted("a", 900, Int.min_value()),
    sighted("a", 6, 50),
    sighted("a", 5, 50),
    sighted("a", 7, 20),
    sighted("a", 8, 60),
    sighted("b", 8, 0),
  ]
  order = [6, 5, 7, 900, 100]
  for at, time in order { expect propose(files, 100, order[..at], sightings) == [time] }
}

test "links take a recorded time from any of their addresses, if it's safe at all of them" {
  files = [sample(0, "a", 1, inode: 0), sample(0, "a", 1, address: 1, inode: 0)]
  sightings = [
    sighted("a", 4, 10),
    sighted("a", 5, 30),
    sighted("b", 5, 0, address: 1),
    sighted("a", 6, 20, address: 1),
    sighted("a", 7, 40, address: 2),
  ]
  expect propose(files, 100, [1], sightings) == [6, 6]
}

test "a recorded time is tried once, however many of an inode's names had it" {
  files = List.filled_by(50_000, address => sample(0, "a", 1, address, inode: 0))
  sightings = List.filled_by(50_000, address => sighted("a", 5, 0, address))
  expect propose(files, 100, [1], sightings + [sighted("b", 5, 0, 49_999)])
    == List.filled(50_000, 100)
}
