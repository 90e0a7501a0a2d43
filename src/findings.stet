// What has been found in the outputs so far.
import ./finder { Finder }

// Something that couldn't be searched in full.
pub data Gap { file: Text, reason: Text }

pub type Findings {
  finder: Finder,
  // For each leaked path, how many times it appears in each file.
  pub readonly counts: Map<Text, Map<Text, Int>> = Map(),
  pub readonly gaps: List<Gap> = [],
}

pub fn Findings.new(known_prefixes: [Text]) -> Findings {
  Findings { finder: Finder.new(known_prefixes) }
}

pub fn Findings.search(edit self, file: Str, bytes: [u8]) {
  @finder.each_path(bytes, path => @counts.get_or_insert(path, Map()).increment(file))
}

pub fn Findings.add_gap(edit self, file: Str, reason: Str) { @gaps.push(Gap { file, reason }) }
