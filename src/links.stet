// Finds links that lead out of the town's folder. It's the runtime that refuses to follow one, but
// it then prints advice for programmers, which only looking first can avoid.
import file_details
import io
import system

const max_links = 40  // The system takes a longer chain for a loop.

// A name that can't be looked up doesn't lead out. Reading it will say what's wrong.
pub fn leads_out(folder: Path, name: Str) -> Bool {
  walk_leaves(folder, name) catch _ { false }
}

// Follows a path one name at a time, and looks at nothing outside the folder.
fn walk_leaves(folder: Path, start: Str) -> Bool {
  var walked = List<Text>(), ahead = names_in(start), links = 0
  while not ahead.is_empty() and links <= max_links {
    name = ahead.remove(0)
    if name == ".." {
      if walked.pop() is none { return true }
      continue
    }

    walked.push(name)
    path = walked.join("/")
    place = folder.inside(path) else panic("a walk has only plain names")
    kind = io.stat_no_follow(place)?.kind
    if kind == :folder { continue }
    if kind != :link { return false }

    links += 1
    target = system.decode_file_name(file_details.link_target(place))
    if target.starts_with("/") {
      names = names_below(folder, target)
        else return not may_be_alias(folder, path, target) or is_denied(place)
      (walked, ahead) = ([], names + ahead)
    } else {
      _ = walked.pop()
      ahead = names_in(target) + ahead
    }
  }

  false
}

fn names_in(path: Str) -> List<Text> {
  path.split('/').filter(name => name != "" and name != ".").map(name => copy name)
}

// Returns what follows the folder's path in an absolute target, if it starts with that.
fn names_below(folder: Path, target: Str) -> List<Text>? {
  names = names_in(target)
  plain = names.find("..") else names.size  // `relative_path_of` doesn't take "..".
  below = folder.relative_path_of("/" + names[..plain].join("/")) catch :absolute_outside {
    return none
  }

  names_in(below) + names[plain..]
}

// The folder may have been given by way of a link, and a target can then spell it in the same way,
// after the working folder. This program may not look that up, so only the runtime can tell. But a
// link that seems to name itself is taken to name its namesake elsewhere.
fn may_be_alias(folder: Path, link: Str, target: Str) -> Bool {
  given = names_in(folder.display()).join("/")
  "/{names_in(target).join("/")}/".cut_text("/{given}/").1 is some(below) and below != "{link}/"
}

fn is_denied(place: Path) -> Bool {
  _ = io.stat(place) catch e { return e.reason is :denied }
  false
}
