// What has been found in the outputs so far.
import ./finder { Finder }

// Something that couldn't be searched in full.
pub data Gap { file: Text, reason: Text }

pub type Findings {
  finder: Finder,
  // For each leaked path, how many times it appears in each file.
  pub readonly counts: Map<Text, Map<Text, Int>> = Map(),
  pub readonly gaps: List<Gap> = [],
}

pub fn Findings.new(known_prefixes: [Text]) -> Findings {
  Findings { finder: Finder.new(known_prefixes) }
}

pub fn Findings.search(edit self, file: Str, bytes: [u8]) {
  @finder.each_path(bytes, path => @counts.get_or_insert(path, Map()).increment(file))
}

pub fn Findings.add_gap(edit self, file: Str, reason: Str) { @gaps.push(Gap { file, reason }) }

// Returns how many times the paths that pass the test appear in all.
pub fn Findings.count_where(self, is_counted: fn(Str) -> Bool) -> Int {
  var total = 0
  for path, by_file in @counts {
    if is_counted(path) { total += by_file.values().sum() }
  }

  total
}

// Returns each file that a leaked path appears in, and its count there.
pub fn Findings.files_with(self, path: Str) -> read Map<Text, Int> {
  @counts.get(path) else panic("the path is one that was found")
}
