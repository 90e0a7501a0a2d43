// The numbered list of groups that the user sees.
import printf
import ./findings { Findings }
import ./groups { Depth }

pub data Entry {
  number: Int,
  prefix: Text,
  paths: List<Text>,
  count: Int,
  // Each file and its count, with the highest count first.
  files: List<(Text, Int)>,
}

// Returns an entry for each group, with the highest count first.
pub fn entries(findings: Findings, depth: Depth) -> List<Entry> {
  var all = List<Entry>()
  for group in groups.group(findings.counts.keys(), depth) {
    files = files_with(findings, group.paths)
    count = files.sum(((_, in_file)) => in_file)
    all.push(Entry { number: 0, prefix: group.prefix, paths: group.paths.sorted(), count, files })
  }

  all.sort_by(entry => (-entry.count, entry.prefix[..]))
  for index, edit entry in all { entry.number = index + 1 }
  all
}

fn files_with(findings: Findings, paths: [Text]) -> List<(Text, Int)> {
  var totals = Map<Text, Int>()
  for path in paths {
    counts = findings.counts.get(path) else panic("groups hold only paths that were found")
    for file, count in counts { totals.get_or_insert(file, 0) += count }
  }

  totals.map((file, count) => (file, count)).sorted_by(((file, count)) => (-count, file[..]))
}

pub fn Entry.heading(self) -> Text {
  "{@prefix}  ({@count.with_noun("leak")} in {@files.size.with_noun("file")})"
}

// Returns the heading, and a line for each file.
pub fn Entry.lines(self) -> List<Text> {
  var lines: List<Text> = ["{"{@number}".pad_start(3)}. {@heading()}"]
  for (file, count) in @files { lines.push(counted(count, file)) }
  lines
}

fn counted(count: Int, name: Str) -> Text {
  "     {count.with_commas().pad_start(6)}  {printf.replace_control_chars(name)}"
}
