// Follows paths in the releases folder, unless they depend on a link that deployments may switch.
import file_details
import io
import system

// Linux gives up on a path after following this many links.
pub const max_links = 40

// Why a path can't be followed.
pub type Obstacle =
  // A link directly in the releases folder that neither the log nor --new names, such as `current`.
  // The disk can't say where it once led.
  | switchable(Text)
  | disk(system.FsError)

pub const out_of_reach =
  "it leads out of the releases folder, or through a folder that's closed to you"

pub fn Obstacle.reason(self) -> Text {
  match self {
    :switchable(name) => "it goes through {name}, which may have led elsewhere"
    :disk(:denied) => out_of_reach
    :disk(error) => "{error}"
  }
}

// Returns where a path leads, as a path below the top that has no links in it. Fails with the first
// switchable link on its way, if there is one, whether or not the rest leads anywhere.
pub fn resolve(top: Path, folder: io.Folder, named: Set<Text>, path: Str) -> Text fails Obstacle {
  {
    var tracer = Tracer { top, folder, named }
    tracer.follow("", path)
    file_details.resolve_inside_text(top, path, :follow)
  } catch io.Error(failure) {
    fail Obstacle.disk(failure.reason)
  }
}

// Goes along a path a name at a time, as the kernel does, to see each link on the way.
type Tracer { top: read Path, folder: read io.Folder, named: read Set<Text>, links_met: Int = 0 }

// `start` is a folder below the top, with no links in its path.
fn Tracer.follow(edit self, start: Str, path: Str) fails io.Error | Obstacle {
  var reached = Text(start), rest = path
  while not rest.is_empty() {
    (name, after) = rest.cut('/')
    rest = after else ""
    if name is "" | "." { continue }
    if name == ".." {
      if reached.is_empty() { fail io.error(@top, :denied) }
      reached.truncate(reached.find_last('/') else 0)
      continue
    }

    next = if reached.is_empty() { Text(name) } else { "{reached}/{name}" }
    found = file_details.metadata_in(@folder, next) else return
    match found.kind {
      :folder | :unknown => reached = next
      :link if reached.is_empty() and not @named.has(name) => fail Obstacle.switchable(name)
      :link => return @follow_link(reached, next, rest)
      else => return
    }
  }
}

fn Tracer.follow_link(edit self, parent: Str, link: Str, rest: Str) fails io.Error | Obstacle {
  @links_met += 1
  if @links_met > max_links { fail @folder.error(link, :invalid) }

  target = system.decode_file_name(file_details.link_target_in(@folder, link))
  if not target.starts_with("/") { return @follow(parent, "{target}/{rest}") }

  paths = @paths_from_top(link, target)
  if paths.is_empty() { fail @folder.error(link, :denied) }
  for path in paths { @follow("", "{path}/{rest}") }
}

// Returns each path from the top that a link's absolute target may stand for.
fn Tracer.paths_from_top(self, link: Str, target: Str) -> List<Text> {
  names = names_in(target)
  climb = names.find("..") else names.size  // `relative_path_of` refuses these.
  {
    inside = @top.relative_path_of("/{names[..climb].join("/")}")
    return ["{inside}/{names[climb..].join("/")}"]
  } catch e {
    if e is :unknown(reason) { fail io.error(@top, reason) }
  }

  // If the top was given as a relative path with a link in it, the target may spell it that way,
  // after the working folder. The limits hide that folder's path, so try each place where it could
  // end, and keep those that stay inside, or lead out, as the link does.
  given = names_in(@top.display())
  parts = target.split('/').map(part => Text(part))
  var paths = List<Text>()
  for at, part in parts {
    if part != given.last() { continue }
    if names_in(parts[..at + 1].join("/")).last_items(given.size) != given[..] { continue }
    path = (["."] + parts[at + 1..]).join("/")
    if @leads_out(path) == @leads_out(link) { paths.push(path) }
  }

  paths
}

fn Tracer.leads_out(self, path: Str) -> Bool {
  _ = file_details.resolve_inside_text(@top, path, :follow) catch e { return e.reason is :denied }
  false
}

fn names_in(path: Str) -> List<Text> {
  path.split('/').filter(name => name is not "" | ".").map(name => Text(name))
}
