// Looks ahead of the walk for links that loop. The walk enters a folder once for each address that
// leads there, but this looks in each just once, and passes over its files.
import file_details
import graph
import ./top_folder { Top, is_within }

// A way from one folder to another: down into a subfolder, or along the link with this path.
data Exit { from: Text, to: Text, link: Text? = none }

pub type Loops {
  explored: Set<Text>,
  pub readonly links: Set<Text>,  // those that can be reached again from where they lead
}

pub fn Loops.new() -> Loops { Loops { explored: Set(), links: Set() } }

// Adds every looping link that can be reached from a folder.
pub fn Loops.explore(edit self, top: Top, start: Str) {
  if @explored.has(start) { return }

  // All that an explored folder leads to has been explored, so none of it leads back here.
  var exits = List<Exit>()
  folders = graph.reachable([Text(start)], folder => {
    onward = exits_of(top, folder).filter(exit => not @explored.has(exit.to))
    exits.extend(onward)
    onward.map(exit => exit.to)
  })

  edges = exits.map(exit => (exit.from, exit.to))
  var groups = Map<Text, Size>()
  for group, members in graph.strongly_connected_components(folders.keys(), edges) {
    for folder in members { groups[folder] = group }
  }

  for exit in exits {
    if exit.link is some(link) and groups[exit.from] == groups[exit.to] { @links.add(link) }
  }

  @explored.add_all(folders)
}

// Leaves out whatever can't be seen, which is a gap once the walk gets there.
fn exits_of(top: Top, from: Str) -> List<Exit> {
  folder = top.folder.subfolder(from) catch _ { return [] }

  // Unlike `list_names`, this gives each name's kind, which saves looking up every file.
  :ok(entries) = FileInfo.read_folder(folder.handle) else return []
  entries.filter_map(entry => {
    if entry.kind == :file { return none }
    exit_at(top, from, "{from}/{entry.text()}") catch _ { none }
  })
}

fn exit_at(top: Top, from: Str, path: Str) -> Exit? {
  if is_folder(top, path) { return Exit { from, to: path } }

  // A link that never ends, or ends at a folder above it, is a loop by itself.
  around = Exit { from, to: from, link: path }
  to = top.resolve(path) catch :disk(:invalid) { return around }
  if is_within(from, to) { return around }
  if is_folder(top, to) { Exit { from, to, link: path } } else { none }
}

fn is_folder(top: Top, path: Str) -> Bool {
  file_details.metadata_in(top.folder, path)?.kind == :folder
}
