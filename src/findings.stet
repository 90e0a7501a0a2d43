// What has been found in the outputs so far.
import ./finder { Finder }
import ./formats { Contents }
import ./packing { Part }

// An archive can be made to contain itself, so unpacking has to stop somewhere.
const max_nesting = 32

// Something that couldn't be searched in full.
pub data Gap { file: Text, reason: Text }

pub type Findings {
  finder: Finder,
  searched_files: Set<Text> = Set(),
  searched_links: Set<Text> = Set(),
  // For each leaked path, how many times it appears in each file.
  pub readonly counts: Map<Text, Map<Text, Int>> = Map(),
  pub readonly gaps: List<Gap> = [],
}

pub fn Findings.new(known_prefixes: [Text]) -> Findings {
  Findings { finder: Finder.new(known_prefixes) }
}

// Searches a file, and whatever is packed inside it, unless one of that name has been searched.
pub fn Findings.search(edit self, file: Str, bytes: [u8]) {
  if @searched_files.add(file) { @search_nested(file, bytes, 0) }
}

// Searches a link's own text. That doesn't count as searching the file that it leads to, which has
// the same name if the user names the link as an output.
pub fn Findings.search_link(edit self, link: Str, target: [u8]) {
  if @searched_links.add(link) { @search_plain(link, target) }
}

fn Findings.search_nested(edit self, file: Str, bytes: [u8], nesting: Int) {
  Contents { parts, unsearchable, unsearchable_members } = formats.contents(bytes)
  for reason in unsearchable { @add_gap(file, reason) }

  // This one gap stands for all of the members.
  if nesting == max_nesting and parts.any(part => part.size > 0) {
    @add_gap(file, "it's packed more than {max_nesting} levels deep")
    return
  }

  for reason in unsearchable_members { @add_gap(file, reason) }

  // What's between the parts, such as an archive's headers, belongs to the file itself.
  var searched_to = 0
  for part in parts.sorted_by(part => part.start) {
    if part.start > searched_to { @search_plain(file, bytes[searched_to..part.start]) }
    @search_part(file, bytes, part, nesting + 1)
    searched_to = max(searched_to, part.start + part.size)
  }

  @search_plain(file, bytes[searched_to..])
}

fn Findings.search_part(edit self, holder: Str, bytes: [u8], part: Part, nesting: Int) {
  file = if part.name is some(name) { "{holder}({name})" } else { "{holder}" }
  packed = bytes[part.start..part.start + part.size]
  match formats.unpack(packed, part.packing) {
    :as_is => @search_nested(file, packed, nesting)
    :decompressed(found) => {
      if not found.is_whole {
        @add_gap(file, "its compressed data can't be read to the end")
      }

      @search_nested(file, found.bytes, nesting)
      for plain in found.plain_parts { @search_part(file, packed, plain, nesting) }
    }
    :unsupported(format) => {
      @add_gap(file, "{format} can't be unpacked")
      @search_plain(file, packed)
    }
  }
}

fn Findings.search_plain(edit self, file: Str, bytes: [u8]) {
  @finder.each_path(bytes, path => @counts.get_or_insert(path, Map()).increment(file))
}

pub fn Findings.add_gap(edit self, file: Str, reason: Str) { @gaps.push(Gap { file, reason }) }

// Returns how many times the paths that pass the test appear in all.
pub fn Findings.count_where(self, is_counted: fn(Str) -> Bool) -> Int {
  var total = 0
  for path, by_file in @counts {
    if is_counted(path) { total += by_file.values().sum() }
  }

  total
}

// Returns each file that a leaked path appears in, and its count there.
pub fn Findings.files_with(self, path: Str) -> read Map<Text, Int> {
  @counts.get(path) else panic("the path is one that was found")
}
