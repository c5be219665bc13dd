// A slow model, in which a star stands for any run of characters, even none, and every other
// character for itself. It tries every run for each star.
fn matches_slowly(pattern: [Char], name: [Char]) -> Bool {
  first = pattern.first() else return name.is_empty()
  if first != '*' {
    return name.first() == first and matches_slowly(pattern[1..], name[1..])
  }

  for taken in 0..=name.size {
    if matches_slowly(pattern[1..], name[taken..]) { return true }
  }

  false
}

fn texts_up_to(size: Int, alphabet: Str) -> List<Text> {
  if size == 0 { return [""] }
  var texts: List<Text> = [""]
  for rest in texts_up_to(size - 1, alphabet) {
    for first in alphabet.chars { texts.push("{first}{rest}") }
  }

  texts
}

test "every short pattern matches just the names that the slow way does" {
  (alphabet, size) = each(("*ab", 5), ("*?\\é", 4), ("*[].aA", 3))
  texts = texts_up_to(size, alphabet)
  for pattern in texts {
    for name in texts {
      expect matches(pattern, name) == matches_slowly(pattern.char_list(), name.char_list())
    }
  }
}

test "stars match any text, between parts of any text" (a: Text, b: Text, c: Text, run: Text) {
  expect matches("{a}*{b}*{c}", "{a}{run}{b}{run}{c}")
}

test "many stars against a long name are quick" {
  (pattern, name) = ("*a".repeat(100) + "*b*", "a".repeat(254))
  expect not matches(pattern, name) and matches(pattern, "{name}b")
}
