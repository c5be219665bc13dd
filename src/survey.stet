// Gathers what's on the disk and in the log. This and its two helpers are all that touch the site.
import ./contents
import ./deployments { History }
import ./listing { Gap, Scope }
import ./site { File, links_agree }

// The numbers in a File are positions in `releases`, `addresses` and `inode_paths`.
pub data Survey {
  releases: List<Text>,
  addresses: List<Text>,
  inode_paths: List<Text>,
  files: List<File>,
  history: History,
  gaps: List<Gap>,
}

pub fn gather(folder: Path, log: [u8], scope: Scope) -> Survey {
  // No file and no gap is lost on the way.
  claim if succeeds {
    last contents.identify returned identified
      and result.files == identified.0
      and last listing.list returned walked
      and result.gaps == walked.gaps + identified.1
  }

  claim if succeeds { links_agree(result.files) }

  top = listing.Top.open(folder)
  logged = deployments.logged_names(log)

  // Reports list releases in this order: as they first went live, and then the rest by name.
  releases = top.release_names(logged).sorted_by(name => logged.find(name) else logged.size)
  history = History.of(logged, releases)
  listed = listing.list(top, releases, scope)
  (files, unread) = contents.identify(top.folder, listed)
  Survey {
    releases,
    addresses: listed.addresses(),
    inode_paths: listed.inodes.map(inode => inode.path),
    files,
    history,
    gaps: listed.gaps + unread,
  }
}
