// What a browser does at one address. It holds one copy, and asks on each visit whether the
// copy's size and time still match.
import ./proposal
import ./site { File, churn, collide }

pub type Outcome =
  | downloaded  // it got bytes that it didn't have
  | needless    // it got the bytes that it already had
  | kept        // it rightly kept its copy
  | stale       // it kept the wrong version

fn outcome(held: File?, served: File) -> Outcome {
  claim (result == :stale) == (held is some(cached) and collide(cached, served))
  claim if held is some(cached) and cached.address == served.address {
    (result == :needless) == churn(cached, served)
  }

  cached = held else return :downloaded
  if cached.stamp() == served.stamp() {
    if cached.content == served.content { :kept } else { :stale }
  } else if cached.content == served.content {
    :needless
  } else {
    :downloaded
  }
}

// Returns what happens at each visit, given the file that's served at each.
pub fn visit(served: [File]) -> List<Outcome> {
  claim result.size == served.size
  claim if is_harmless(served) {
    every each in result { each != :stale and each != :needless }
  }

  var held: File? = none, outcomes = List<Outcome>()
  for file in served {
    happened = outcome(held, file)
    if happened is :downloaded | :needless { held = file }
    outcomes.push(happened)
  }

  outcomes
}

spec fn is_harmless(served: [File]) -> Bool {
  every a in served {
    every b in served {
      a.address == b.address and not collide(a, b) and not churn(a, b)
    }
  }
}

// With the proposed times, a reader may see an address's releases in any order, and skip or repeat
// any of them. They never keep the wrong version, or download the one that they hold.
pub proof fn proposed_times_harm_no_reader(
  files: [File],
  now: Int,
  retired: [Int],
  served: [File],
  address: Size,
) {
  claim if is_drawn_from(served, files, proposal.propose(files, now, retired), address) {
    every each in visit(served) { each != :stale and each != :needless }
  }
}

spec fn is_drawn_from(served: [File], files: [File], times: [Int], address: Size) -> Bool {
  times.size == files.size and every file in served {
    file.address == address and any i in 0..files.size { file == files[i].at(times[i]) }
  }
}

// Returns the most bytes that a reader can download needlessly by skipping some of these visits.
pub fn most_wasted_bytes(served: [File]) -> Int {
  // For each copy that a reader could hold by now, the most that such a reader has wasted.
  var readers = List<(File, Int)>()
  for file in served {
    var most = 0
    for (held, wasted) in readers {
      match outcome(held, file) {
        :needless => most = max(most, wasted + file.content.size)
        :downloaded | :kept => most = max(most, wasted)
        :stale => {}  // This reader doesn't come to hold the file.
      }
    }

    readers.retain(((held, _)) => outcome(held, file) != :kept)
    readers.push((file, most))
  }

  readers.map(reader => reader.1).max() else 0
}
