// What a survey knows about the files of a site's releases.

// Whole seconds since 1970, which is all that HTTP's Last-Modified can carry.
pub type Time = Int

// Two files at one address have the same bytes exactly when their Contents are equal.
pub data Content { size: Int, id: Size }

// What the server compares to decide that a browser's copy of an address is unchanged.
pub data Stamp { address: Size, size: Int, time: Time }

// The file that one release serves at one address. Releases, addresses and inodes are numbered
// from 0. Files that are hard or symbolic links to each other have the same inode.
pub data File { release: Size, address: Size, inode: Size, content: Content, time: Time }

pub fn File.stamp(self) -> Stamp {
  Stamp { address: @address, size: @content.size, time: @time }
}

// The same file with another time.
pub fn File.at(self, time: Time) -> File {
  // The proposal's claims use this, so it's pinned down too.
  claim result.time == time and result.address == @address and result.content == @content

  File { ..self, time }
}

// A browser that holds one of these files is told that the other is unchanged, which it isn't.
pub spec fn collide(a: File, b: File) -> Bool {
  a.address == b.address
    and a.content != b.content
    and a.content.size == b.content.size
    and a.time == b.time
}

// A browser that holds one of these files downloads the other, and gets the same bytes.
pub spec fn churn(a: File, b: File) -> Bool {
  a.address == b.address and a.content == b.content and a.time != b.time
}

// A record's entry, in the survey's terms. Its Content equals that of a file at its address exactly
// when they have the same bytes.
pub data Sighting { address: Size, content: Content, time: Time, seen: Time }

pub fn Sighting.stamp(self) -> Stamp {
  Stamp { address: @address, size: @content.size, time: @time }
}

// A browser that holds what was sighted is told that this file is unchanged, which it isn't.
pub spec fn clash(file: File, sighting: Sighting) -> Bool {
  file.address == sighting.address
    and file.content != sighting.content
    and file.content.size == sighting.content.size
    and file.time == sighting.time
}

pub spec fn never_clash(files: [File], sightings: [Sighting]) -> Bool {
  every file in files {
    every sighting in sightings { not clash(file, sighting) }
  }
}

// Links to one file have its contents and its time.
pub spec fn links_agree(files: [File]) -> Bool {
  every a in files {
    every b in files {
      if a.inode == b.inode { a.content == b.content and a.time == b.time }
    }
  }
}
