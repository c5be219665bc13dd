// Finds the links that loop. It looks in each folder once, however many ways lead there.
import graph

// A way from one folder to another: down into a subfolder, or along the link with this path.
pub data Exit { from: Text, to: Text, link: Text? = none }

pub type Loops {
  explored: Set<Text>,
  pub readonly links: Set<Text>,  // those that can be reached again from where they lead
}

pub fn Loops.new() -> Loops { Loops { explored: Set(), links: Set() } }

// Adds every looping link that can be reached from a folder.
pub fn Loops.explore(edit self, start: Str, exits_of: fn(Str) -> List<Exit>) {
  if @explored.has(start) { return }

  // All that an explored folder leads to has been explored, so none of it leads back here.
  var exits = List<Exit>()
  folders = graph.reachable([Text(start)], folder => {
    onward = exits_of(folder).filter(exit => not @explored.has(exit.to))
    exits.extend(onward)
    onward.map(exit => exit.to)
  })

  edges = exits.map(exit => (exit.from, exit.to))
  var groups = Map<Text, Size>()
  for group, members in graph.strongly_connected_components(folders.keys(), edges) {
    for folder in members { groups[folder] = group }
  }

  for exit in exits {
    if exit.link is some(link) and groups[exit.from] == groups[exit.to] { @links.add(link) }
  }

  @explored.add_all(folders)
}
