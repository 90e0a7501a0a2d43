// Builds paths from a few names, so that they often contain or resemble each other.

// Each test narrows this to the names that bear on its rule.
pub table Name | text: Str {
  short        | "/a"
  longer       | "/ab"
  longest      | "/ab-c"
  other        | "/b"
  file         | "/a.c"
  doubled      | "//a"
}

pub fn path_of(names: [Name]) -> Text { names.map(name => name.text).join("") }

pub fn texts_of(names: [Name]) -> List<Text> { names.map(name => "{name.text}") }

// Returns each path of up to `max_names` of these names, which begin with their slashes.
pub fn short_paths(names: [Text], max_names: Int) -> List<Text> {
  var paths = List<Text>(), longest: List<Text> = [""]
  for _ in 0..max_names {
    longest = longest.flat_map(path => names.map(name => path + name))
    paths.extend(longest)
  }

  paths
}
