// Gathers what's on the disk and in the log. This and its two helpers are all that touch the site.
import io
import ./contents
import ./deployments { History }
import ./listing { Gap }
import ./site { File }

// The numbers in a File are positions in `releases`, `addresses` and `inode_paths`.
pub data Survey {
  releases: List<Text>,
  addresses: List<Text>,
  inode_paths: List<Text>,
  files: List<File>,
  history: History,
  gaps: List<Gap>,
}

pub fn gather(folder: Path, log: [u8]) -> Survey {
  top = io.Folder.open_to_read(folder)
  releases = listing.release_names(top)
  history = deployments.parse(log, releases)
  listed = listing.list(top, releases)
  (files, unread) = contents.identify(top, listed)
  Survey {
    releases,
    addresses: listed.addresses(),
    inode_paths: listed.inodes.map(inode => inode.path),
    files,
    history,
    gaps: listed.gaps + unread,
  }
}
