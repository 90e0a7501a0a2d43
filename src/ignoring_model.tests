// The rule for ignoring a leak, as README.md words it. This tries each known prefix at each place
// in the path.
pub fn should_hide(path: Str, ignored: [Text], known: [Text]) -> Bool {
  matching = ignored.filter(prefix => "{path}/".starts_with("{prefix}/"))
  longest = matching.map(prefix => prefix.size).max() else return false
  for folder in known {
    if folder.split('/').filter(name => not name.is_empty()).size < 2 { continue }
    for start in 0..path.size {
      if path[start..].starts_with(folder) and start + folder.size > longest { return false }
    }
  }

  true
}
