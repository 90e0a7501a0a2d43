// The numbered list of groups that the user sees.
import printf
import extra/fuzzy
import ./findings { Findings }
import ./groups { Depth }

// A list that the user is reading through names only this many files for each group.
const max_brief_files = 5

pub data Entry {
  number: Int,
  prefix: Text,
  paths: List<Text>,
  count: Int,
  // Each file and its count, with the highest count first.
  files: List<(Text, Int)>,
}

// Returns an entry for each group, with the highest count first.
pub fn entries(findings: Findings, depth: Depth) -> List<Entry> {
  var all = List<Entry>()
  for group in groups.group(findings.counts.keys(), depth) {
    files = file_totals(findings, group.paths)
    count = files.sum(((_, in_file)) => in_file)
    all.push(Entry { number: 0, prefix: group.prefix, paths: group.paths.sorted(), count, files })
  }

  all.sort_by(entry => (-entry.count, entry.prefix[..]))
  for index, edit entry in all { entry.number = index + 1 }
  all
}

fn file_totals(findings: Findings, paths: [Text]) -> List<(Text, Int)> {
  var totals = Map<Text, Int>()
  for path in paths {
    for file, count in findings.files_with(path) { totals.get_or_insert(file, 0) += count }
  }

  totals.map((file, count) => (file, count)).sorted_by(((file, count)) => (-count, file[..]))
}

pub fn Entry.heading(self) -> Text {
  "{@prefix}  ({@count.with_noun("leak")} in {@files.size.with_noun("file")})"
}

// Returns the heading, and a line for each file.
pub fn Entry.lines(self) -> List<Text> { @lines_with(@files) }

pub fn Entry.brief_lines(self) -> List<Text> {
  left_out = @files.size - max_brief_files
  if left_out <= 0 { return @lines() }
  more = "             and {left_out.with_commas()} more, which show {@number} lists"
  @lines_with(@files[..max_brief_files]) + [more]
}

pub fn Entry.detailed_lines(self, findings: Findings) -> List<Text> {
  @lines()
    + ["     Paths:"]
    + @paths.map(path => counted(findings.files_with(path).values().sum(), path))
}

fn Entry.lines_with(self, files: [(Text, Int)]) -> List<Text> {
  number = "{@number}".pad_start(3)
  ["{number}. {@heading()}"] + files.map(((file, count)) => counted(count, file))
}

fn counted(count: Int, name: Str) -> Text {
  "     {count.with_commas().pad_start(6)}  {printf.replace_control_chars(name)}"
}

// Returns the indexes of the entries that match what was typed. Those whose prefix matches loosely
// come first, best first, and then those with a path that holds the exact text. A loose match
// against every path would let nearly any large group through.
pub fn matching(all: [Entry], typed: Str) -> List<Size> {
  var found =
    Set.of(fuzzy.query(typed).best_match_indexes(all.map(entry => entry.prefix), all.size))
  for index, entry in all {
    if entry.paths.any(path => path.contains(typed)) { found.add(index) }
  }

  found.keys()
}
