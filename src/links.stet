// Finds the links that aren't followed. The runtime would refuse one that leads out of the town's
// folder, but it then prints advice for programmers, which only looking first can avoid.
import file_details
import io
import system

const max_links = 40  // The system takes a longer chain for a loop.

// Whether a full path is inside the folder can depend on how the folder is spelled, so none will
// do.
pub table BadLink | reason: Str {
  leads_out       | "it's a link out of the folder"
  full_path       | `it's reached by a link whose target starts with "/"`
}

// Returns the first bad step from the folder to the name. A name that can't be looked up has none.
// Reading it will say what's wrong.
pub fn first_bad(folder: Path, name: Str) -> BadLink? {
  walk(folder, name) catch _ { none }
}

// Follows a path one name at a time, and looks at nothing outside the folder.
fn walk(folder: Path, start: Str) -> BadLink? {
  var walked = List<Text>(), ahead = names_in(start), links = 0
  while not ahead.is_empty() and links <= max_links {
    name = ahead.remove(0)
    if name == ".." {
      if walked.pop() is none { return :leads_out }
      continue
    }

    walked.push(name)
    place = folder.inside(walked.join("/")) else panic("a walk has only plain names")
    kind = io.stat_no_follow(place)?.kind
    if kind == :folder { continue }
    if kind != :link { return none }

    links += 1
    target = system.decode_file_name(file_details.link_target(place))
    if target.starts_with("/") { return :full_path }
    _ = walked.pop()
    ahead = names_in(target) + ahead
  }

  none
}

fn names_in(path: Str) -> List<Text> {
  path.split('/').filter(name => name != "" and name != ".").map(name => copy name)
}
