// Lays out the list of groups as lines.
import printf
import ./findings { Findings }
import ./ignoring { Ignores }
import ./listing { Entry }

// A list that the user is reading through names only this many files for each group.
const max_brief_files = 5

// Returns a group's heading, and a line for each file.
pub fn lines(entry: Entry) -> List<Text> { lines_with(entry, entry.files) }

pub fn brief_lines(entry: Entry) -> List<Text> {
  left_out = entry.files.size - max_brief_files
  if left_out <= 0 { return lines(entry) }
  more = "             and {left_out.with_commas()} more, which show {entry.number} lists"
  lines_with(entry, entry.files[..max_brief_files]) + [more]
}

pub fn detailed_lines(entry: Entry, findings: Findings) -> List<Text> {
  lines(entry)
    + ["     Paths:"]
    + entry.paths.map(path => counted(findings.files_with(path).values().sum(), path))
}

// Returns the line that ends a listing, if any leaks are ignored.
pub fn ignored_line(findings: Findings, ignores: Ignores) -> Text? {
  count = listing.count_ignored(findings, ignores)
  if count == 0 { none } else { "Ignored {count.with_noun("leak")}." }
}

fn lines_with(entry: Entry, files: [(Text, Int)]) -> List<Text> {
  [heading(entry)] + files.map(((file, count)) => counted(count, file))
}

fn heading(entry: Entry) -> Text {
  number = "{entry.number}".pad_start(3)
  leaks = entry.count.with_noun("leak")
  "{number}. {entry.prefix}  ({leaks} in {entry.files.size.with_noun("file")})"
}

fn counted(count: Int, name: Str) -> Text {
  "     {count.with_commas().pad_start(6)}  {printf.replace_control_chars(name)}"
}
