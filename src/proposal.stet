// Proposes modification times that end both collisions and needless downloads.
import graph
import ./site { Content, File, Sighting, Stamp, Time, churn, clash, collide, never_clash }

// What browsers may hold under a stamp.
type Holder = only(Content) | several

// The stamps that the releases have today, those in the record, and those proposed so far.
type Ledger = Map<Stamp, Holder>

// What the record has for each version, by its address and content.
type Past = Map<(Size, Content), List<Sighting>>

// Names the files that have to share a time, by their label from `tie_inodes` and their content.
type GroupKey = (Size, Content)

// Returns a time for each file. `files` comes in order of preference: a version keeps the time of
// its first file whose time is safe. If none is, it takes the safe time that it was last sighted
// with, or else the latest safe time up to `now`.
// `retired` has times that browsers may hold for contents that the releases no longer show.
pub fn propose(
  files: [File],
  now: Time,
  retired: [Time] = [],
  sightings: [Sighting] = [],
) -> List<Time> {
  claim result.size == files.size

  // Different contents at one address never have the same size and time.
  claim every i in 0..files.size {
    every j in 0..files.size { not collide(files[i].at(result[i]), files[j].at(result[j])) }
  }

  // Identical contents at one address have the same time.
  claim every i in 0..files.size {
    every j in 0..files.size { not churn(files[i].at(result[i]), files[j].at(result[j])) }
  }

  // A browser that filled its cache before the change isn't fooled after it.
  claim every i in 0..files.size {
    every cached in files { not collide(files[i].at(result[i]), cached) }
  }

  // Nor is one that holds anything in the record.
  claim every i in 0..files.size {
    every sighting in sightings { not clash(files[i].at(result[i]), sighting) }
  }

  // Links to one file have one time, since the disk can't give them two.
  claim every i in 0..files.size {
    every j in 0..files.size {
      if files[i].inode == files[j].inode and files[i].content == files[j].content {
        result[i] == result[j]
      }
    }
  }

  claim every time in result { not retired.has(time) }

  // A site with nothing wrong is left alone.
  claim if is_healthy(files)
      and never_clash(files, sightings)
      and (every file in files { not retired.has(file.time) }) {
    every i in 0..files.size { result[i] == files[i].time }
  }

  ties = tie_inodes(files)
  var ledger = ledger_of(files, sightings)
  times = choose_times(
    edit ledger,
    files.group_by(file => (ties[file.inode], file.content)),
    now,
    retired,
    sightings.group_by(sighting => (sighting.address, sighting.content)),
  )
  files.map(file => times[(ties[file.inode], file.content)])
}

spec fn is_healthy(files: [File]) -> Bool {
  every a in files {
    every b in files {
      not collide(a, b) and not churn(a, b) and (a.inode != b.inode or a.time == b.time)
    }
  }
}

// Labels each inode, so that inodes which have to share a time share a label. Copies of a version
// have to, and a link passes that on from one address to another.
fn tie_inodes(files: [File]) -> List<Size> {
  claim every file in files { file.inode < result.size }
  claim every a in files {
    every b in files {
      if a.address == b.address and a.content == b.content { result[a.inode] == result[b.inode] }
    }
  }

  claim if is_healthy(files) {
    every a in files {
      every b in files {
        if result[a.inode] == result[b.inode] { a.time == b.time }
      }
    }
  }

  var sets = graph.UnionFind.new(), first_inodes = Map<(Size, Content), Size>(), count: Size = 0
  for at, file in files {
    invariant every done in files[..at] {
      done.inode < count
        and first_inodes.get((done.address, done.content)) is some(first)
        and sets.smallest_in_set(first) == sets.smallest_in_set(done.inode)
    }

    invariant every version, first in first_inodes {
      any seen in files {
        seen.inode == first and (seen.address, seen.content) == version
      }
    }

    invariant if is_healthy(files) {
      every a in files {
        every b in files {
          if sets.smallest_in_set(a.inode) == sets.smallest_in_set(b.inode) { a.time == b.time }
        }
      }
    }

    _ = sets.union(first_inodes.get_or_insert((file.address, file.content), file.inode), file.inode)
    count = max(count, file.inode + 1)
  }

  sets.labels(count)
}

// Gives each group a time, and reserves it in the ledger at each of the group's addresses.
fn choose_times(
  edit ledger: Ledger,
  groups: Map<GroupKey, List<File>>,
  now: Time,
  retired: [Time],
  past: Past,
) -> Map<GroupKey, Time> {
  proved require every key, group in groups {
    every file in group { file.content == key.1 }
  }

  claim extends(ledger, old ledger)
  claim every key, group in groups {
    result.has(key)
      and not retired.has(result[key])
      and every file in group { owns_stamp(ledger, file.at(result[key])) }
  }

  claim every key, group in groups {
    if is_settled(old ledger, retired, group) { result[key] == group[0].time }
  }

  var times = Map<GroupKey, Time>()
  for key, group in groups {
    invariant extends(ledger, old ledger)
    invariant every done, members in groups {
      _rest.has(done)
        or (times.has(done)
          and not retired.has(times[done])
          and every file in members { owns_stamp(ledger, file.at(times[done])) })
    }

    invariant every done, members in groups {
      if not _rest.has(done) and is_settled(old ledger, retired, members) {
        times[done] == members[0].time
      }
    }

    time = safe_time(ledger, retired, past, group, now)
    reserve(edit ledger, group, time)
    times[key] = time
  }

  times
}

spec fn owns_stamp(ledger: Ledger, file: File) -> Bool {
  ledger.get(file.stamp()) == :only(file.content)
}

spec fn is_settled(ledger: Ledger, retired: [Time], group: [File]) -> Bool {
  group.size > 0
    and not retired.has(group[0].time)
    and every file in group { file.time == group[0].time and owns_stamp(ledger, file) }
}

spec fn extends(later: Ledger, earlier: Ledger) -> Bool {
  every stamp: Stamp {
    if earlier.has(stamp) { later.get(stamp) == earlier.get(stamp) }
  }
}

fn reserve(edit ledger: Ledger, group: [File], time: Time) {
  proved require every file in group {
    file.content == group[0].content and is_safe(ledger, file.at(time))
  }

  claim extends(ledger, old ledger)
  claim every file in group { owns_stamp(ledger, file.at(time)) }

  for file in group { ledger[file.at(time).stamp()] = :only(file.content) }
}

fn ledger_of(files: [File], sightings: [Sighting]) -> Ledger {
  claim every file in files {
    owns_stamp(result, file) or result.get(file.stamp()) == :several
  }

  claim every sighting in sightings {
    result.get(sighting.stamp()) == :only(sighting.content)
      or result.get(sighting.stamp()) == :several
  }

  claim if is_healthy(files) and never_clash(files, sightings) {
    every file in files { owns_stamp(result, file) }
  }

  var ledger = Ledger()
  for file in files {
    invariant if is_healthy(files) {
      every other in files { is_safe(ledger, other) }
    }

    add_holder(edit ledger, file.stamp(), file.content)
  }

  for sighting in sightings { add_holder(edit ledger, sighting.stamp(), sighting.content) }
  ledger
}

fn add_holder(edit ledger: Ledger, stamp: Stamp, content: Content) {
  edit holder = ledger.get_or_insert(stamp, :only(content))
  if holder != :only(content) { holder = :several }
}

// Whether no other contents have this file's stamp.
fn is_safe(ledger: Ledger, file: File) -> Bool {
  holder = ledger.get(file.stamp()) else return true
  holder == :only(file.content)
}

fn suits(ledger: Ledger, retired: [Time], group: [File], time: Time) -> Bool {
  not retired.has(time) and group.all(file => is_safe(ledger, file.at(time)))
}

fn safe_time(ledger: Ledger, retired: [Time], past: Past, group: [File], now: Time) -> Time {
  claim suits(ledger, retired, group, result)
  claim if is_settled(ledger, retired, group) { result == group[0].time }

  // One inode can have thousands of names, so each time is tried only once.
  var tried = Set<Time>()
  for at, file in group {
    invariant if is_settled(ledger, retired, group) { at == 0 and tried.is_empty() }

    if not tried.has(file.time) and suits(ledger, retired, group, file.time) { return file.time }
    tried.add(file.time)
  }

  // Readers may still hold the version with a time that it had before.
  for time in recorded_times(past, group) {
    if suits(ledger, retired, group, time) { return time }
  }

  // A new time is near the present, so that it's unlike those of releases that have been deleted.
  // It counts backward, because servers don't send a Last-Modified that's in the future.
  var time = now
  while not suits(ledger, retired, group, time) { time -= 1 }
  time
}

// Returns each time that the record has for a group's versions, with the one seen last first, and
// the later one first on a tie.
fn recorded_times(past: Past, group: [File]) -> Set<Time> {
  versions = group.map(file => (file.address, file.content)).filter(version => past.has(version))
  var sightings = Set.of(versions).keys().flat_map(version => past[version])
  sightings.sort_by(sighting => (sighting.seen, sighting.time))
  Set.of(sightings.map(sighting => sighting.time).reversed())
}
