// Works out which of the listed files have the same bytes.
import cores
import file_details
import io
import sha256 { Sha256 }
import ./digest { Digest }
import ./listing { Gap, Inode, Listing, Name, State, changed_meanwhile }
import ./record { Entry }
import ./site { Content, File, Sighting, links_agree }

type Reading = not_needed | hashed(Digest) | failed(Text)

pub data Hashed { file: File, digest: Digest }

pub data Identified {
  files: List<File>,  // those that could be compared
  gaps: List<Gap>,    // one for each inode that couldn't
  sightings: List<Sighting>,
  files_to_record: List<Hashed>,
}

// Every file of `releases_to_record` is read. Others are only read if a comparison needs it.
pub fn identify(
  top: io.Folder,
  listed: Listing,
  remembered: [Entry] = [],
  releases_to_record: Set<Size> = Set(),
) -> Identified {
  // Unless there's a gap, every name that was listed is compared, with its own size and time.
  claim if result.gaps.is_empty() {
    result.files.size == listed.names.size
      and every i in 0..listed.names.size { is_as_listed(listed, listed.names[i], result.files[i]) }
  }

  claim links_agree(result.files)

  // The files are described from the digests that were read, so `describe`'s claim covers them.
  claim last read_chosen(_, inodes, _) returned digests
    and inodes == listed.inodes
    and last describe(walked, given, _) returned files
    and walked == listed
    and given == digests
    and result.files == files

  claim last read_chosen returned digests and recalls(result, remembered, listed, digests)

  // Just the files of those releases are to be recorded, each with the digest that was read.
  claim result.files_to_record.map(each => each.file)
    == result.files.filter(file => releases_to_record.has(file.release))
  claim last read_chosen returned digests and every each in result.files_to_record {
    digests.get(each.file.inode) == :hashed(each.digest)
  }

  readings = read_chosen(top, listed.inodes, choose(listed, remembered, releases_to_record))
  ids = ContentIds.of(readings)
  files = describe(listed, readings, ids)
  Identified {
    files,
    gaps: unread(listed, readings),
    sightings: recall(listed, ids, remembered),
    files_to_record: files.filter(file => releases_to_record.has(file.release)).map(file => {
      :hashed(digest) = readings[file.inode] else panic("a file to record has been read")
      Hashed { file, digest }
    }),
  }
}

spec fn is_as_listed(listed: Listing, name: Name, file: File) -> Bool {
  (file.release, file.address, file.inode) == (name.release, name.address, name.inode)
    and listed.inodes.get(name.inode) is some(inode)
    and file.content.size == inode.state.size
    and file.time == inode.state.modified.seconds
}

// Each entry at a surveyed address has a sighting, and each sighting has an entry.
spec fn recalls(
  found: Identified,
  remembered: [Entry],
  listed: Listing,
  readings: [Reading],
) -> Bool {
  (every entry in remembered {
    if listed.address_number(entry.address) is not none {
      any sighting in found.sightings { stands_for(sighting, entry, found.files, listed, readings) }
    }
  })
    and every sighting in found.sightings {
      any entry in remembered { stands_for(sighting, entry, found.files, listed, readings) }
    }
}

// The sighting says what the entry does. Each file with its address and size was read, and has its
// Content exactly when it has the entry's digest.
spec fn stands_for(
  sighting: Sighting,
  entry: Entry,
  files: [File],
  listed: Listing,
  readings: [Reading],
) -> Bool {
  listed.address_number(entry.address) == sighting.address
    and (sighting.content.size, sighting.time, sighting.seen)
      == (entry.size, entry.time, entry.seen)
    and every file in files {
      if file.address == sighting.address and file.content.size == entry.size {
        readings.get(file.inode) is some(:hashed(digest))
          and (file.content == sighting.content) == (digest == entry.sha256)
      }
    }
}

// Returns a file for each name, unless its inode couldn't be read.
fn describe(listed: Listing, readings: [Reading], ids: ContentIds) -> List<File> {
  proved require tells_apart(ids.by_inode, readings)
  proved require readings.size == listed.inodes.size
  proved require every a in listed.names {
    every b in listed.names {
      if are_rivals(listed, a, b) { readings[a.inode] != :not_needed }
    }
  }

  // Whatever the inodes hold, two files at one address have equal Contents exactly when they have
  // the same bytes.
  claim every bytes: List<List<u8>> {
    if could_hold(listed, readings, bytes) {
      every a in result {
        every b in result {
          if a.address == b.address {
            (a.content == b.content) == (bytes[a.inode] == bytes[b.inode])
          }
        }
      }
    }
  }

  listed.names.filter_map(name => {
    state = listed.inodes[name.inode].state
    File {
      release: name.release,
      address: name.address,
      inode: name.inode,
      content: Content { size: state.size, id: try ids.by_inode[name.inode] },
      time: state.modified.seconds,
    }
  })
}

// What's taken on trust from the disk and from SHA-256: each inode has the size that was listed,
// and two that were read have one digest exactly when they have the same bytes.
spec fn could_hold(listed: Listing, readings: [Reading], bytes: [List<u8>]) -> Bool {
  bytes.size == listed.inodes.size
    and bytes.size == readings.size
    and (every i in 0..bytes.size { bytes[i].size == listed.inodes[i].state.size })
    and every i in 0..bytes.size {
      every j in 0..bytes.size {
        if readings[i] is :hashed(_) and readings[j] is :hashed(_) {
          (readings[i] == readings[j]) == (bytes[i] == bytes[j])
        }
      }
    }
}

// The id of a content is the first inode that's known to have it.
data ContentIds {
  by_inode: List<Size?>,  // none if the inode couldn't be read
  by_digest: Map<Digest, Size>,
}

fn ContentIds.of(readings: [Reading]) -> ContentIds {
  claim tells_apart(result.by_inode, readings)
  claim every i in 0..readings.size {
    if readings[i] is :hashed(digest) {
      result.by_digest.has(digest) and result.by_inode[i] == result.by_digest.get(digest)
    }
  }

  claim every digest, id in result.by_digest { readings.get(id) == :hashed(digest) }

  var ids = List<Size?>(), first_inodes = Map<Digest, Size>()
  for inode, reading in readings {
    invariant ids.size == inode
    invariant every digest, first in first_inodes {
      first < inode and readings[first] == :hashed(digest)
    }

    invariant every i in 0..inode {
      match readings[i] {
        :not_needed => ids[i] == i
        :hashed(digest) => first_inodes.has(digest) and ids[i] == first_inodes.get(digest)
        :failed(_) => ids[i] is none
      }
    }

    match reading {
      :not_needed => ids.push(inode)
      :hashed(digest) => ids.push(first_inodes.get_or_insert(digest, inode))
      :failed(_) => ids.push(none)
    }
  }

  ContentIds { by_inode: ids, by_digest: first_inodes }
}

// Each inode has an id unless its reading failed, and two share one exactly when they were read and
// have the same digest.
spec fn tells_apart(ids: [Size?], readings: [Reading]) -> Bool {
  ids.size == readings.size
    and (every i in 0..readings.size { (ids[i] is none) == (readings[i] is :failed(_)) })
    and every i in 0..readings.size {
      every j in 0..readings.size {
        if i != j and ids[i] is not none {
          (ids[i] == ids[j]) == (readings[i] is :hashed(_) and readings[i] == readings[j])
        }
      }
    }
}

// Returns a sighting for each entry whose address was surveyed.
fn recall(listed: Listing, ids: ContentIds, remembered: [Entry]) -> List<Sighting> {
  unmatched = ids.by_inode.size  // No file's content has this id.
  remembered.filter_map(entry => Sighting {
    address: try listed.address_number(entry.address),
    content: Content { size: entry.size, id: ids.by_digest.get(entry.sha256) else unmatched },
    time: entry.time,
    seen: entry.seen,
  })
}

fn unread(listed: Listing, readings: [Reading]) -> List<Gap> {
  claim if result.is_empty() {
    every reading in readings { reading is not :failed(_) }
  }

  var gaps = List<Gap>()
  for inode, reading in readings {
    if reading is :failed(reason) { gaps.push(Gap { path: listed.inodes[inode].path, reason }) }
  }

  gaps
}

// Says of each inode whether it has to be read.
fn choose(listed: Listing, remembered: [Entry], releases_to_record: Set<Size>) -> List<Bool> {
  claim result.size == listed.inodes.size
  claim every a in listed.names {
    every b in listed.names {
      if are_rivals(listed, a, b) { result[a.inode] }
    }
  }

  claim every name in listed.names {
    if releases_to_record.has(name.release) { result[name.inode] }
  }

  claim every name in listed.names {
    every entry in remembered {
      if listed.address_number(entry.address) == name.address
          and entry.size == listed.inodes[name.inode].state.size {
        result[name.inode]
      }
    }
  }

  sizes =
    Set.of(remembered.filter_map(entry => (try listed.address_number(entry.address), entry.size)))
  var is_chosen = find_rivals(listed)
  for name in listed.names {
    could_clash = sizes.has((name.address, listed.inodes[name.inode].state.size))
    if could_clash or releases_to_record.has(name.release) { is_chosen[name.inode] = true }
  }

  is_chosen
}

// Nothing but their bytes can tell whether these two are one version.
spec fn are_rivals(listed: Listing, a: Name, b: Name) -> Bool {
  a.address == b.address
    and a.inode != b.inode
    and listed.inodes.get(a.inode)?.state.size == listed.inodes.get(b.inode)?.state.size
}

// Says of each inode whether another has the same size at one of its addresses. Few do when
// releases share their unchanged files by hard links. Times play no part in this, since they're
// what can't be trusted.
fn find_rivals(listed: Listing) -> List<Bool> {
  claim result.size == listed.inodes.size
  claim every a in listed.names {
    every b in listed.names {
      if are_rivals(listed, a, b) { result[a.inode] }
    }
  }

  var has_rival = List.filled(listed.inodes.size, false), first_inodes = Map<(Size, Int), Size>()
  for at, name in listed.names {
    invariant every done in listed.names[..at] {
      first_inodes.get((done.address, listed.inodes[done.inode].state.size)) is some(first)
        and (first == done.inode or (has_rival.get(first) == true and has_rival[done.inode]))
    }

    size = listed.inodes[name.inode].state.size
    first = first_inodes.get_or_insert((name.address, size), name.inode)
    if first != name.inode {
      has_rival[first] = true
      has_rival[name.inode] = true
    }
  }

  has_rival
}

fn read_chosen(top: io.Folder, inodes: [Inode], is_chosen: [Bool]) -> List<Reading> {
  claim result.size == is_chosen.size
  claim every i in 0..result.size {
    if is_chosen[i] { result[i] != :not_needed }
  }

  cores.map(List.filled_by(is_chosen.size, inode => inode), inode => {
    if is_chosen[inode] { read_inode(top, inodes[inode]) } else { Reading.not_needed }
  })
}

fn read_inode(top: io.Folder, inode: Inode) -> Reading {
  claim result != :not_needed

  {
    file = top.open(inode.path)
    var hash = Sha256.new()
    file.read_with(chunk => hash.add(chunk))

    // The digest has to be of the very file whose size and time were listed.
    is_unchanged = State.of(file_details.metadata_of(file)) == inode.state
    if is_unchanged { :hashed(Digest { bytes: hash.digest() }) } else { :failed(changed_meanwhile) }
  } catch e {
    :failed("{e.reason}")
  }
}
