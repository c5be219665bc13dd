// Walks the release folders, and records what the disk says about each file. It reads no contents.
import file_details
import system { FileTime }
import unix { Metadata }
import ./links { max_links }
import ./loops { Loops }
import ./top_folder { Top, is_within }

// The parts of a file's metadata that a write moves. Build tools can put `modified` back, but only
// the kernel sets `changed`.
pub data State { device: Int, number: Int, size: Int, modified: FileTime, changed: FileTime }

pub fn State.of(metadata: Metadata) -> State {
  State {
    device: metadata.device,
    number: metadata.inode,
    size: metadata.size,
    modified: metadata.modified,
    changed: metadata.changed,
  }
}

// A file on the disk, and one of its paths below the releases folder.
pub data Inode { path: Text, state: State }

// Says which inode a release serves at an address.
pub data Name { release: Size, address: Size, inode: Size }

// Something that may be served, but that the survey couldn't see.
pub data Gap { path: Text, reason: Text }

pub const changed_meanwhile = "it changed during the survey"
const endless = "it leads back to a folder above it, so its addresses never end"

// The part of each release that's surveyed.
pub data Scope {
  root: Text? = none,        // the folder in each release that's served as /
  skipped: List<Text> = [],  // addresses that are left out, with all that's below them
}

fn Scope.skips(self, address: Str) -> Bool {
  @skipped.any(skipped => is_within(address.trim_prefix("/"), skipped.trim_chars("/")))
}

fn Scope.skips_below(self, address: Str) -> Bool {
  @skipped.any(skipped => is_within(skipped.trim_chars("/"), address.trim_prefix("/")))
}

pub type Listing {
  scope: Scope,
  pub readonly roots: List<Text>,  // the folder that each release serves, as a path below the top
  pub readonly names: List<Name> = [],
  pub readonly inodes: List<Inode> = [],
  pub readonly gaps: List<Gap> = [],
  address_numbers: Map<Text, Size> = Map(),
  inode_numbers: Map<(Int, Int), Size> = Map(),
}
  claim every name in @names { name.inode < @inodes.size }

// Returns the addresses, such as /css/site.css, in the order of their numbers.
pub fn Listing.addresses(self) -> List<Text> { @address_numbers.keys() }

// Returns none if no release has the address.
pub fn Listing.address_number(self, address: Str) -> Size? { @address_numbers.get(address) }

// Returns a gap for each file that a later walk didn't find as this one did.
pub fn Listing.differences(self, later: Listing) -> List<Gap> {
  claim result.is_empty() == (self == later)

  if self == later { return [] }
  if not later.gaps.is_empty() { return later.gaps }

  (before, after) = (@states(), later.states())
  paths = Set.of(before.keys() + after.keys()).filter(path => before.get(path) != after.get(path))

  // A release that has no files yet may have come or gone.
  if paths.is_empty() { return [Gap { path: ".", reason: changed_meanwhile }] }
  paths.map(path => Gap { path, reason: changed_meanwhile })
}

fn Listing.states(self) -> Map<Text, State> {
  addresses = @addresses()
  Map.of(
    @names,
    name => (@roots[name.release] + addresses[name.address], @inodes[name.inode].state),
  )
}

// Where the walk is: the address that's served, the path below the top that it's served from, and
// the folders that the walk went through to get there.
type Place {
  release: Size,
  address: Text,
  path: Text,
  above: Frozen<List<Text>>,
  link_count: Size = 0,  // how many of the address's names are links
}

pub fn list(top: Top, releases: [Text], scope: Scope = Scope {}) -> Listing {
  roots = releases.map(name => if scope.root is some(root) { "{name}/{root}" } else { name })
  var listing = Listing { scope, roots }, known = Loops()
  for release, path in roots {
    listing.add_release(top, edit known, release, path) catch e {
      listing.add_gap(path, "{e.reason}")
    }
  }

  // The walk doesn't meet the looping links that lie behind another, or behind too many links.
  met = Set.of(listing.gaps.map(gap => gap.path))
  for link in known.links.difference(met).keys().sorted() { listing.add_gap(link, endless) }

  listing
}

fn Listing.add_release(edit self, top: Top, edit known: Loops, release: Size, path: Str) {
  resolved = top.resolve(path) catch obstacle { return @add_gap(path, obstacle.reason()) }
  @add_folder(top, edit known, Place { release, address: "", path: resolved, above: Frozen.of([]) })
}

fn Listing.add_folder(edit self, top: Top, edit known: Loops, place: Place) {
  folder = top.folder.subfolder(place.path)
  above = Frozen.of(place.above[..] + [place.path])
  for name in folder.list_names() {
    path = if place.path.is_empty() { name } else { "{place.path}/{name}" }
    child = Place { ..place, address: "{place.address}/{name}", path, above }
    if @scope.skips(child.address) { continue }
    @add_entry(top, edit known, child, file_details.metadata_in(folder, name)) catch e {
      @add_gap(path, "{e.reason}")
    }
  }
}

fn Listing.add_entry(edit self, top: Top, edit known: Loops, place: Place, found: Metadata?) {
  metadata = found else return @add_gap(place.path, changed_meanwhile)
  match metadata.kind {
    :file => @add_file(place, State.of(metadata))
    :folder => @add_folder(top, edit known, place)
    :link => @add_link(top, edit known, place)
    :unknown => @add_gap(place.path, "the system doesn't say what kind of file it is")
    :pipe | :socket | :char_device | :block_device => {}  // A web server doesn't serve these.
  }
}

// A server follows a link, and sends the size and time of what it finds.
fn Listing.add_link(edit self, top: Top, edit known: Loops, place: Place) {
  target = top.resolve(place.path) catch obstacle {
    if obstacle is not :disk(:missing | :not_folder) {
      return @add_gap(place.path, obstacle.reason())
    }

    if top.leads_nowhere(place.path) { return }
    return @add_gap(place.path, "it couldn't be followed")
  }

  if place.above.any(folder => is_within(folder, target)) { return @add_gap(place.path, endless) }
  found = file_details.metadata_in(top.folder, target)
  if found?.kind == :link { return @add_gap(place.path, changed_meanwhile) }

  // Going around a loop would take every way through its links. But --skip may cut one short.
  if found?.kind == :folder and not @scope.skips_below(place.address) {
    known.explore(top, target)
    if known.links.has(place.path) { return @add_gap(place.path, endless) }

    // Nothing further can be served, and any loop there is known by now.
    if place.link_count >= max_links { return }
  }

  reached = Place { ..place, path: target, link_count: place.link_count + 1 }
  @add_entry(top, edit known, reached, found)
}

fn Listing.add_file(edit self, place: Place, state: State) {
  // A file is never dropped, nor taken for one that has another device, number, size or time.
  claim @gaps.size > old @gaps.size
    or (@names.size > old @names.size
      and @names.last() is some(name)
      and name.release == place.release
      and @inodes.get(name.inode)?.state == state)

  inode = @inode_numbers.get_or_insert((state.device, state.number), @inodes.size)
  if inode == @inodes.size { @inodes.push(Inode { path: place.path, state }) }

  // The file may have been rewritten, or deleted and its number given to another.
  if @inodes[inode].state != state { return @add_gap(place.path, changed_meanwhile) }

  address = @address_numbers.get_or_insert(place.address, @address_numbers.size)
  @names.push(Name { release: place.release, address, inode })
}

fn Listing.add_gap(edit self, path: Str, reason: Str) { @gaps.push(Gap { path, reason }) }
