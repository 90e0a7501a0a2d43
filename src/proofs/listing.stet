// Why no path is in two entries.
part of listing

// Entries with different prefixes describe different groups, and those share no path.
proof fn entries_are_apart(all: [Entry], found: [Group], findings: Findings) {
  require all.all_distinct(entry => entry.prefix)
  require every entry in all {
    any group in found { describes(entry, group, findings) }
  }

  require every later in 0..found.size {
    every earlier in 0..later {
      every path in found[earlier].paths { not found[later].paths.has(path) }
    }
  }

  claim are_apart(all)
}
