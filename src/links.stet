// Finds the files that no run may save, because an article is a link to them.
import file_details
import io
import system

// Returns the names in OUT that these articles lead to, whether or not there's such a file yet.
// There can be some if OUT is ARTICLES, or is inside it.
pub fn originals_in(out: Path, articles: Path, file_names: [Text]) -> Set<Text> {
  var originals = Set<Text>()
  for path in destinations(articles, file_names) {
    (first, last) = path.cut_last('/')
    folder = if last is none { articles } else { articles.inside(first) else continue }

    // If there's no telling, it's safer to leave the file alone.
    if io.is_same_file(folder, out) catch _ { true } { originals.add(last else first) }
  }

  originals
}

// Returns where the articles end up, as paths below ARTICLES with no links in them. A link that
// loops or leaves ARTICLES is left out. It can't be read either, and is reported then.
fn destinations(articles: Path, file_names: [Text]) -> List<Text> {
  var found = List<Text>(), waiting = copy file_names, tried = Set<Text>()
  while waiting.pop() is some(path) {
    if tried.has(path) { continue }
    tried.add(path)
    destination = file_details.resolve_inside_text(articles, path, :follow) catch e {
      // That call stops at a broken link, so those are followed here, a step at a time.
      if e.reason is :missing {
        waiting.append(targets_of(articles, path) catch _ { [] })
      }

      continue
    }

    found.push(destination)
  }

  found
}

// Returns what the link at `path` holds, as a path from ARTICLES. There can be several readings.
fn targets_of(articles: Path, path: Str) -> List<Text> {
  link = file_details.resolve_inside_text(articles, path, :keep_link)
  target = system.decode_file_name(file_details.link_target(articles.inside(link) else return []))
  if not target.starts_with("/") {
    (folder, name) = link.cut_last('/')
    return [if name is none { target } else { "{folder}/{target}" }]
  }

  // An absolute link is followed if it begins with the real path of ARTICLES, or with the working
  // folder and then ARTICLES as it was given. The limits hide the working folder, so try any.
  names = names_in(target)
  if after(names, names_in(io.real_path(articles))) is some(rest) { return [rest] }
  given = names_in(articles.display())
  var readings = List<Text>()
  for at in 0..names.size {
    if after(names[at..], given) is some(rest) { readings.push(rest) }
  }

  readings
}

fn names_in(path: Str) -> List<Text> {
  path.split('/').filter(name => name != "" and name != ".").map(name => copy name)
}

fn after(names: [Text], folder: [Text]) -> Text? {
  if names.first_items(folder.size) != folder { return none }
  names.last_items(names.size - folder.size).join("/")
}
