// Walks the release folders, and records what the disk says about each file. It reads no contents.
import file_details
import io
import system { FileTime }
import unix { Metadata }

// The parts of a file's metadata that a write moves. Build tools can put `modified` back, but only
// the kernel sets `changed`.
pub data State { device: Int, number: Int, size: Int, modified: FileTime, changed: FileTime }

pub fn State.of(metadata: Metadata) -> State {
  State {
    device: metadata.device,
    number: metadata.inode,
    size: metadata.size,
    modified: metadata.modified,
    changed: metadata.changed,
  }
}

// A file on the disk, and one of its paths below the releases folder.
pub data Inode { path: Text, state: State }

// Says which inode a release serves at an address.
pub data Name { release: Size, address: Size, inode: Size }

// Something that may be served, but that the survey couldn't see.
pub data Gap { path: Text, reason: Text }

pub const changed_meanwhile = "it changed during the survey"

pub type Listing {
  pub readonly names: List<Name> = [],
  pub readonly inodes: List<Inode> = [],
  pub readonly gaps: List<Gap> = [],
  address_numbers: Map<Text, Size> = Map(),
  inode_numbers: Map<(Int, Int), Size> = Map(),
}

// Returns the addresses, such as /css/site.css, in the order of their numbers.
pub fn Listing.addresses(self) -> List<Text> { @address_numbers.keys() }

pub fn release_names(top: io.Folder) -> List<Text> {
  top.list().filter(entry => entry.stat.kind is :folder).map(entry => entry.name)
}

// Where the walk is: the address that's served, and the path below the releases folder.
type Place { release: Size, address: Text, path: Text }

fn Place.child(self, name: Str) -> Place {
  Place { release: @release, address: "{@address}/{name}", path: "{@path}/{name}" }
}

pub fn list(top: io.Folder, releases: [Text]) -> Listing {
  var listing = Listing {}
  for release, path in releases {
    listing.add_folder(top, Place { release, address: "", path }) catch e {
      listing.add_gap(path, "{e.reason}")
    }
  }

  listing
}

fn Listing.add_folder(edit self, top: io.Folder, place: Place) {
  folder = top.subfolder(place.path)
  for name in folder.list_names() {
    child = place.child(name)
    @add_entry(top, child, file_details.metadata_in(folder, name)) catch e {
      @add_gap(child.path, "{e.reason}")
    }
  }
}

fn Listing.add_entry(edit self, top: io.Folder, place: Place, found: Metadata?) {
  metadata = found else return @add_gap(place.path, changed_meanwhile)
  match metadata.kind {
    :file => @add_file(place, State.of(metadata))
    :folder => @add_folder(top, place)
    :link => @add_gap(place.path, "it's a link")
    :unknown => @add_gap(place.path, "the system doesn't say what kind of file it is")
    :pipe | :socket | :char_device | :block_device => {}  // A web server doesn't serve these.
  }
}

fn Listing.add_file(edit self, place: Place, state: State) {
  inode = @inode_numbers.get_or_insert((state.device, state.number), @inodes.size)
  if inode == @inodes.size { @inodes.push(Inode { path: place.path, state }) }

  // The file may have been rewritten, or deleted and its number given to another.
  if @inodes[inode].state != state { return @add_gap(place.path, changed_meanwhile) }

  address = @address_numbers.get_or_insert(place.address, @address_numbers.size)
  @names.push(Name { release: place.release, address, inode })
}

fn Listing.add_gap(edit self, path: Str, reason: Str) { @gaps.push(Gap { path, reason }) }
