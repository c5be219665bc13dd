// What a walk found: the name of each file, what the disk says about it, and the gaps.
import system { FileTime }
import unix { Metadata }

// The parts of a file's metadata that a write moves. Build tools can put `modified` back, but only
// the kernel sets `changed`.
pub data State { device: Int, number: Int, size: Int, modified: FileTime, changed: FileTime }

pub fn State.of(metadata: Metadata) -> State {
  State {
    device: metadata.device,
    number: metadata.inode,
    size: metadata.size,
    modified: metadata.modified,
    changed: metadata.changed,
  }
}

// A file on the disk, and one of its paths below the releases folder.
pub data Inode { path: Text, state: State }

// Says which inode a release serves at an address.
pub data Name { release: Size, address: Size, inode: Size }

// Something that may be served, but that the survey couldn't see.
pub data Gap { path: Text, reason: Text }

pub const changed_meanwhile = "it changed during the survey"

pub type Listing {
  pub readonly roots: List<Text>,  // the folder that each release serves, as a path below the top
  pub readonly names: List<Name> = [],
  pub readonly inodes: List<Inode> = [],
  pub readonly gaps: List<Gap> = [],
  address_numbers: Map<Text, Size> = Map(),
  inode_numbers: Map<(Int, Int), Size> = Map(),
}
  claim every name in @names { name.inode < @inodes.size }

pub fn Listing.new(take roots: List<Text>) -> Listing { Listing { roots } }

// Returns the addresses, such as /css/site.css, in the order of their numbers.
pub fn Listing.addresses(self) -> List<Text> { @address_numbers.keys() }

// Returns none if no release has the address.
pub fn Listing.address_number(self, address: Str) -> Size? { @address_numbers.get(address) }

// Returns a gap for each file that a later walk didn't find as this one did.
pub fn Listing.differences(self, later: Listing) -> List<Gap> {
  claim result.is_empty() == (self == later)

  if self == later { return [] }
  if not later.gaps.is_empty() { return later.gaps }

  (before, after) = (@states(), later.states())
  paths = Set.of(before.keys() + after.keys()).filter(path => before.get(path) != after.get(path))

  // A release that has no files yet may have come or gone.
  if paths.is_empty() { return [Gap { path: ".", reason: changed_meanwhile }] }
  paths.map(path => Gap { path, reason: changed_meanwhile })
}

fn Listing.states(self) -> Map<Text, State> {
  addresses = @addresses()
  Map.of(
    @names,
    name => (@roots[name.release] + addresses[name.address], @inodes[name.inode].state),
  )
}

pub fn Listing.add_file(edit self, release: Size, address: Str, path: Str, state: State) {
  // A file is never dropped, nor taken for one that has another device, number, size or time.
  claim @gaps.size > old @gaps.size
    or (@names.size > old @names.size
      and @names.last() is some(name)
      and name.release == release
      and @inodes.get(name.inode)?.state == state)

  inode = @inode_numbers.get_or_insert((state.device, state.number), @inodes.size)
  if inode == @inodes.size { @inodes.push(Inode { path, state }) }

  // The file may have been rewritten, or deleted and its number given to another.
  if @inodes[inode].state != state { return @add_gap(path, changed_meanwhile) }

  number = @address_numbers.get_or_insert(address, @address_numbers.size)
  @names.push(Name { release, address: number, inode })
}

pub fn Listing.add_gap(edit self, path: Str, reason: Str) { @gaps.push(Gap { path, reason }) }
