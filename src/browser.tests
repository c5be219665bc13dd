import ./samples { Few, sample }

test "a fooled browser goes on holding its old copy" {
  served = [sample(0, "a", 1), sample(1, "b", 1), sample(0, "a", 1), sample(2, "b", 2)]
  expect visit(served) == [:downloaded, :stale, :kept, :downloaded]
}

test "a rollback is a needless download only for a reader who missed the bad release" {
  served = [sample(0, "aa", 1), sample(1, "bb", 2), sample(2, "aa", 3)]
  expect visit(served) == [:downloaded, :downloaded, :downloaded]
  expect visit([served[0], served[2]]) == [:downloaded, :needless]
  expect most_wasted_bytes(served) == 2
}

type Visits = List<(Few, Few)> where it.size <= 8

// The model tries every way to skip, and knows only bytes and times.
test "the most waste is that of the unluckiest reader" (visits: Visits) {
  words = ["aa", "bb", "ccc"]
  var most = 0
  for chosen in 0..1 << visits.size {
    var held_word = "", held_time = -1, wasted = 0
    for at, (content, time) in visits {
      word = words[content]
      if (chosen >> at) % 2 == 0 or (word.size == held_word.size and time == held_time) { continue }
      if word == held_word { wasted += word.size }
      held_word = word
      held_time = time
    }

    most = max(most, wasted)
  }

  expect most_wasted_bytes(visits.map(((content, time)) => sample(0, words[content], time))) == most
}
