// Says which names in the releases folder --ignore stands for.
import glob

pub fn is_ignored(name: Str, patterns: [Text]) -> Bool {
  // Without a star, just the names that are spelled out are ignored.
  claim if patterns.all(pattern => not pattern.has('*')) { result == patterns.has(name) }

  patterns.any(pattern => matches(pattern, name))
}

// A star stands for any run of characters, and every other character for itself.
fn matches(pattern: Str, name: Str) -> Bool {
  if not pattern.has('*') { return pattern == name }

  // These two are special to `glob`.
  glob.matches_wildcard(pattern.replace("\\", "\\\\").replace("?", "\\?"), name)
}
