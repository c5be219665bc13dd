// Small files for the tests of several modules.
import ./site { Content, File }

// A file whose bytes are `text`: one of a few short words, such as "a", "b" or "aa".
pub fn sample(release: Size, text: Str, time: Int, address: Size = 0, inode: Size? = none) -> File {
  content = Content { size: text.size, id: text[0] }
  File { release, address, inode: inode else release * 10 + address, content, time }
}
