// Walks the release folders, and lists what a server could send from them. It reads no contents.
import file_details
import unix { Metadata }
import ./links { max_links }
import ./listing { Listing, State, changed_meanwhile }
import ./loops { Loops }
import ./top_folder { Top, is_within }

// The reason for each link of a loop, however long the loop is. In /en/fr/en, a link leads to a
// folder that's above it in the address, though the two folders are side by side on the disk.
const in_a_loop = "it leads back to a folder above it, so its addresses never end"

// The part of each release that's surveyed.
pub data Scope {
  root: Text? = none,        // the folder in each release that's served as /
  skipped: List<Text> = [],  // addresses that are left out, with all that's below them
}

fn Scope.skips(self, address: Str) -> Bool {
  @skipped.any(skipped => is_within(address.trim_prefix("/"), skipped.trim_chars("/")))
}

fn Scope.skips_below(self, address: Str) -> Bool {
  @skipped.any(skipped => is_within(skipped.trim_chars("/"), address.trim_prefix("/")))
}

// Where the walk is: the address that's served, the path below the top that it's served from, and
// the folders that the walk went through to get there.
type Place {
  release: Size,
  address: Text,
  path: Text,
  above: Frozen<List<Text>>,
  link_count: Size = 0,  // how many of the address's names are links
}

type Walker { top: read Top, scope: read Scope, loops: Loops, listed: Listing }

pub fn list(top: Top, releases: [Text], scope: Scope = Scope {}) -> Listing {
  roots = releases.map(name => if scope.root is some(root) { "{name}/{root}" } else { name })
  var walker = Walker { top, scope, loops: Loops(), listed: Listing(roots) }
  for release, path in roots {
    walker.add_release(release, path) catch e { walker.listed.add_gap(path, "{e.reason}") }
  }

  walker.add_unmet_loops()
  take walker.listed
}

// A release has to have its root, so one that dangles is a gap, unlike a link inside it.
fn Walker.add_release(edit self, release: Size, root: Str) {
  path = @top.resolve(root) catch obstacle { return @listed.add_gap(root, obstacle.reason()) }
  @add_folder(Place { release, address: "", path, above: Frozen.of([]) })
}

fn Walker.add_folder(edit self, place: Place) {
  folder = @top.folder.subfolder(place.path)
  above = Frozen.of(place.above[..] + [place.path])
  for name in folder.list_names() {
    path = if place.path.is_empty() { name } else { "{place.path}/{name}" }
    child = Place { ..place, address: "{place.address}/{name}", path, above }
    if @scope.skips(child.address) { continue }
    @add_entry(child, file_details.metadata_in(folder, name)) catch e {
      @listed.add_gap(path, "{e.reason}")
    }
  }
}

fn Walker.add_entry(edit self, place: Place, found: Metadata?) {
  metadata = found else return @listed.add_gap(place.path, changed_meanwhile)
  match metadata.kind {
    :file => @listed.add_file(place.release, place.address, place.path, State.of(metadata))
    :folder => @add_folder(place)
    :link => @add_link(place)
    :unknown => @listed.add_gap(place.path, "the system doesn't say what kind of file it is")
    :pipe | :socket | :char_device | :block_device => {}  // A web server doesn't serve these.
  }
}

fn Walker.add_link(edit self, link: Place) {
  match @judge_link(link) {
    :follow(target, found) =>
      @add_entry(Place { ..link, path: target, link_count: link.link_count + 1 }, found)
    :gap(reason) => @listed.add_gap(link.path, reason)
    :drop => {}
  }
}

type Verdict =
  | follow(target: Text, found: Metadata?)  // A server sends the size and time of what it finds.
  | gap(reason: Text)                       // Something may be served there that can't be surveyed.
  | drop                                    // Nothing can be served there.

// Decides what becomes of each link that the walk meets.
fn Walker.judge_link(edit self, link: Place) -> Verdict {
  target = @top.resolve(link.path) catch obstacle {
    return match obstacle {
      :disk(:missing | :not_folder) if @top.leads_nowhere(link.path) => :drop
      :disk(:missing | :not_folder) => :gap("it couldn't be followed")
      :disk(_) | :switchable(_) => :gap(obstacle.reason())
    }
  }

  found = file_details.metadata_in(@top.folder, target)
  match found?.kind {
    some(:link) => :gap(changed_meanwhile)  // The target had no links in it just now.
    some(:folder) if @is_in_a_loop(link, target) => :gap(in_a_loop)
    some(:folder) if @is_too_far(link) => :drop
    else => :follow(target, found)
  }
}

fn Walker.is_in_a_loop(edit self, link: Place, target: Str) -> Bool {
  if link.above.any(folder => is_within(folder, target)) { return true }

  // Going around a loop would take every way through its links, so `loops` looks ahead. But it
  // knows nothing of addresses, so the walk has to go on where --skip may cut a loop short.
  if @scope.skips_below(link.address) { return false }
  @loops.explore(@top, target)
  @loops.links.has(link.path)
}

// Linux serves nothing beyond this many links. The walk stops there only if it has looked ahead,
// since it would otherwise miss a loop further on.
fn Walker.is_too_far(self, link: Place) -> Bool {
  link.link_count >= max_links and not @scope.skips_below(link.address)
}

// `judge_link` never meets the looping links that lie behind another, or behind too many links.
fn Walker.add_unmet_loops(edit self) {
  met = Set.of(@listed.gaps.map(gap => gap.path))
  for link in @loops.links.difference(met).keys().sorted() { @listed.add_gap(link, in_a_loop) }
}
