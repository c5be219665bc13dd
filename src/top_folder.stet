// RELEASES, which is called the top, since each path that a survey handles is written from there.
import file_details
import io
import ./links

// The folder that holds the releases, and the names that the log and --new give them.
pub type Top { path: Path, pub readonly folder: io.Folder, named: Set<Text> }

pub fn Top.open(path: Path, named: [Text] = []) -> Top {
  Top { path, folder: io.Folder.open_to_read(path), named: Set.of(named) }
}

// Every folder is a release. A link, such as `current`, is one only if it's named.
pub fn Top.release_names(self) -> List<Text> {
  // `@folder.list()` would silently leave out a release that's renamed before it's looked up. A
  // name that may be a release is kept, so that the walk either surveys it or notes a gap.
  @folder.list_names().filter(name => {
    found = file_details.metadata_in(@folder, name) else return true
    found.kind is :folder | :unknown or (found.kind is :link and @named.has(name))
  })
}

// Returns those of `names` that a folder or a link directly in the top has, spelled exactly so.
pub fn Top.folders_and_links(self, names: Set<Text>) -> List<Text> {
  @folder.list_names().filter(
    name => names.has(name)
      and file_details.metadata_in(@folder, name)?.kind is some(:folder | :link)
  )
}

pub fn Top.resolve(self, path: Str) -> Text { links.resolve(@path, @folder, @named, path) }

// `resolve` reports some disk errors as a missing target, so this asks the kernel directly. A link
// that has itself gone isn't a dangling one: it may have been renamed, and still be served.
pub fn Top.leads_nowhere(self, path: Str) -> Bool {
  link = @path.inside(path) else panic("a path from the walk is below the top")
  file_details.metadata(link, follow: true) is none
    and file_details.metadata_in(@folder, path)?.kind == :link
}

// Whether `path` is `folder` or lies below it. The top's own path is empty.
pub fn is_within(path: Str, folder: Str) -> Bool {
  rest = path.strip_prefix(folder) else return false
  folder.is_empty() or rest.is_empty() or rest.starts_with("/")
}
