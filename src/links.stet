// Finds the links in a folder that may lead to other folders, without following any. Our limits
// refuse one that leads out, and the runtime then prints a complaint of its own.
import file_details
import io
import system { FileKind }

// `below` is a path inside the folder that's being checked.
pub fn is_hidden(below: Str) -> Bool { "/{below}".contains("/.") }

// `entries` lists all that's below a folder, apart from what's in hidden folders.
pub fn to_folders(entries: [io.WalkEntry]) -> List<Text> {
  kinds = Map.of(entries, entry => (entry.name, entry.stat.kind))
  var names = List<Text>()
  for entry in entries {
    if entry.stat.kind == :link and may_lead_to_folder(entry, kinds) { names.push(entry.name) }
  }

  names
}

// It may, unless the listing shows that it leads to a file or to nothing.
fn may_lead_to_folder(link: io.WalkEntry, kinds: Map<Text, FileKind>) -> Bool {
  target = system.decode_file_name(file_details.link_target(link.path)) catch _ { return true }
  if target.starts_with("/") { return true }

  var names = List<Text>()
  start = link.name.cut_last('/')
  path = if start.1 is none { target } else { "{start.0}/{target}" }
  for name in path.split('/') {
    match name {
      "" | "." => {}
      ".." => if names.pop() is none { return true }
      else => {
        names.push(name)
        kind = kinds.get(names.join("/")) else return false
        if kind is not :folder | :link | :unknown { return false }
        if kind != :folder or is_hidden(name) { return true }
      }
    }
  }

  true
}
