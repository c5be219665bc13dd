// Small files for the tests of several modules.
import ./site { Content, File }

// A file whose bytes are `text`: one of a few short words, such as "a", "b" or "aa".
pub fn sample(release: Size, text: Str, time: Int, address: Size = 0, inode: Size? = none) -> File {
  content = Content { size: text.size, id: text[0] }
  File { release, address, inode: inode else release * 10 + address, content, time }
}

// Generated files have few addresses, contents and times, so that they often meet.
pub type Few = Int where 0 <= it <= 2
pub type Pick = new(address: Few, content: Few, time: Few) | link(address: Few, to: u8)

// Makes a file for each pick, in a release of its own. A link is to one of the earlier files.
pub fn files_of(picks: [Pick]) -> List<File> {
  var files = List<File>()
  for pick in picks {
    release = files.size
    match pick {
      :new(address, content, time) =>
        files.push(sample(release, ["a", "b", "cc"][content], time, address, inode: release))
      :link(address, to) => if release > 0 {
        files.push(File { ..files[Int(to) % release], release, address })
      }
    }
  }

  files
}
