// Works out which of the listed files have the same bytes.
import cores
import file_details
import io
import sha256 { Sha256 }
import ./listing { Gap, Inode, Listing, State, changed_meanwhile }
import ./site { Content, File }

type Digest = [u8; 32]
type Reading = not_needed | hashed(Digest) | failed(Text)

// Returns the files that could be compared, and a gap for each inode that couldn't.
pub fn identify(top: io.Folder, listed: Listing) -> (List<File>, List<Gap>) {
  has_rival = find_rivals(listed)
  readings = cores.map(List.filled_by(listed.inodes.size, inode => inode), inode => {
    if has_rival[inode] { read_inode(top, listed.inodes[inode]) } else { Reading.not_needed }
  })

  // A content's id is the first inode that's known to have it.
  var ids = List<Size?>(), first_inodes = Map<Digest, Size>(), gaps = List<Gap>()
  for inode, reading in readings {
    match reading {
      :not_needed => ids.push(inode)
      :hashed(digest) => ids.push(first_inodes.get_or_insert(digest, inode))
      :failed(reason) => {
        ids.push(none)
        gaps.push(Gap { path: listed.inodes[inode].path, reason })
      }
    }
  }

  files = listed.names.filter_map(name => {
    state = listed.inodes[name.inode].state
    File {
      release: name.release,
      address: name.address,
      inode: name.inode,
      content: Content { size: state.size, id: try ids[name.inode] },
      time: state.modified.seconds,
    }
  })

  (files, gaps)
}

// Says of each inode whether another has the same size at one of its addresses. Only those have to
// be read, which is few when releases share their unchanged files by hard links. Times play no part
// in this, since they're what can't be trusted.
fn find_rivals(listed: Listing) -> List<Bool> {
  var has_rival = List.filled(listed.inodes.size, false), first_inodes = Map<(Size, Int), Size>()
  for name in listed.names {
    size = listed.inodes[name.inode].state.size
    first = first_inodes.get_or_insert((name.address, size), name.inode)
    if first != name.inode {
      has_rival[first] = true
      has_rival[name.inode] = true
    }
  }

  has_rival
}

fn read_inode(top: io.Folder, inode: Inode) -> Reading {
  {
    file = top.open(inode.path)
    var hash = Sha256.new()
    file.read_with(chunk => hash.add(chunk))

    // The digest has to be of the very file whose size and time were listed.
    is_unchanged = State.of(file_details.metadata_of(file)) == inode.state
    if is_unchanged { :hashed(hash.digest()) } else { :failed(changed_meanwhile) }
  } catch e {
    :failed("{e.reason}")
  }
}
