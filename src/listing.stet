// Counts the leaks in each group and in each of its files, and numbers the groups.
import ./findings { Findings }
import ./groups { Depth, Group }
import ./ignoring { Ignores, is_ignored }

part proofs/listing

pub data Entry {
  number: Int,
  prefix: Text,
  paths: List<Text>,
  count: Int,
  // Each file and its count, with the highest count first.
  files: List<(Text, Int)>,
}

// How many times a path appears in one file, and in all of them.
pub spec fn leaks_in(findings: Findings, path: Text, file: Text) -> Int {
  findings.counts.get(path)?.get(file) else 0
}

pub spec fn leaks_of(findings: Findings, path: Text) -> Int {
  if findings.counts.get(path) is some(by_file) { by_file.values().sum() } else { 0 }
}

pub spec fn appears_in(findings: Findings, path: Text, file: Text) -> Bool {
  findings.counts.get(path) is some(by_file) and by_file.has(file)
}

// Whether these are just the files that the paths appear in, each once and with its count.
pub spec fn are_files_of(files: [(Text, Int)], paths: [Text], findings: Findings) -> Bool {
  files.all_distinct(listed => listed.0)
    and (every file: Text {
      (any listed in files { listed.0 == file })
        == any path in paths { appears_in(findings, path, file) }
    })
    and every listed in files {
      listed.1 == paths.sum(path => leaks_in(findings, path, listed.0))
    }
}

// Whether the entry has the group's prefix and paths, and the right count and files for them.
pub spec fn describes(entry: Entry, group: Group, findings: Findings) -> Bool {
  entry.prefix == group.prefix
    and is_permutation(entry.paths, group.paths)
    and entry.count == group.paths.sum(path => leaks_of(findings, path))
    and are_files_of(entry.files, group.paths, findings)
}

fn paths_left(findings: Findings, ignores: Ignores) -> List<Text> {
  claim every path: Text {
    result.has(path) == (findings.counts.has(path) and not is_ignored(path.bytes, ignores))
  }

  claim result.all_distinct(path => path)

  var paths = findings.counts.keys()
  paths.retain(path => not ignores.hides(path))
  paths
}

// Whether each path that was found is either ignored or in exactly one entry, and the entries hold
// nothing else.
pub spec fn hold_what_is_left(all: [Entry], findings: Findings, ignores: Ignores) -> Bool {
  (every path: Text {
    (any entry in all { entry.paths.has(path) })
      == (findings.counts.has(path) and not is_ignored(path.bytes, ignores))
  }) and are_apart(all)
}

pub spec fn are_apart(all: [Entry]) -> Bool {
  every later in 0..all.size {
    every earlier in 0..later {
      every path in all[earlier].paths { not all[later].paths.has(path) }
    }
  }
}

// Returns an entry for each group of the leaks that aren't ignored, with the highest count first.
pub fn entries(findings: Findings, ignores: Ignores, depth: Depth) -> List<Entry> {
  spec found = groups.group(paths_left(findings, ignores), depth)
  claim result.size == found.size
  claim every group in found {
    any entry in result { describes(entry, group, findings) }
  }

  claim every entry in result {
    any group in found { describes(entry, group, findings) }
  }

  claim hold_what_is_left(result, findings, ignores)
  claim every entry in result { not entry.paths.is_empty() }
  claim every index, entry in result { entry.number == index + 1 }
  claim every index in 1..result.size { result[index - 1].count >= result[index].count }

  var all =
    groups.group(paths_left(findings, ignores), depth).map(group => entry_for(group, findings))
  all.sort_by(entry => (-entry.count, entry.prefix[..]))
  for index, edit entry in all { entry.number = index + 1 }
  proof entries_are_apart(all, found, findings)
  all
}

pub fn count_ignored(findings: Findings, ignores: Ignores) -> Int {
  claim result == findings.counts.entry_list().sum(leak => {
    if is_ignored(leak.key.bytes, ignores) { leak.value.values().sum() } else { 0 }
  })

  findings.count_where(path => ignores.hides(path))
}

fn entry_for(group: Group, findings: Findings) -> Entry {
  claim describes(result, group, findings)

  files = file_totals(findings, group.paths)
  count = files.sum(((_, in_file)) => in_file)
  Entry { number: 0, prefix: group.prefix, paths: group.paths.sorted(), count, files }
}

fn file_totals(findings: Findings, paths: [Text]) -> List<(Text, Int)> {
  claim are_files_of(result, paths, findings)
  claim result.sum(listed => listed.1) == paths.sum(path => leaks_of(findings, path))
  claim every index in 1..result.size { result[index - 1].1 >= result[index].1 }

  var totals = Map<Text, Int>()
  for at, path in paths {
    invariant totals.values().sum() == paths[..at].sum(done => leaks_of(findings, done))
    invariant every file: Text {
      (totals.get(file) else 0) == paths[..at].sum(done => leaks_in(findings, done, file))
    }

    invariant every file: Text {
      totals.has(file) == any done in paths[..at] { appears_in(findings, done, file) }
    }

    add_counts(edit totals, findings.files_with(path))
  }

  totals.map((file, count) => (file, count)).sorted_by(((file, count)) => (-count, file[..]))
}

fn add_counts(edit totals: Map<Text, Int>, more: Map<Text, Int>) {
  claim totals.values().sum() == (old totals).values().sum() + more.values().sum()
  claim every file: Text {
    totals.has(file) == ((old totals).has(file) or more.has(file))
  }

  claim every file: Text {
    (totals.get(file) else 0) == ((old totals).get(file) else 0) + (more.get(file) else 0)
  }

  for file, count in more { totals.get_or_insert(file, 0) += count }
}
