// Words what the user is told about conflicts, and about the flags that they're given.
import ./compilers { Compiler }
import ./mappings { Conflict, Mapping, are_independent, rewrites_twice }
import ./prefixes

spec fn names_conflict(line: Text, first: Mapping, second: Mapping) -> Bool {
  line.bytes.starts_with(
    "Conflict between ".bytes
      + first.prefix.bytes
      + " and ".bytes
      + second.prefix.bytes
      + ": ".bytes
  )
}

pub spec fn names_each_conflict(compiler: Compiler, lines: [Text], set: [Mapping]) -> Bool {
  every later in 0..set.size {
    every earlier in 0..later {
      are_independent(compiler, set[earlier], set[later]) or any line in lines {
        names_conflict(line, set[earlier], set[later])
          or names_conflict(line, set[later], set[earlier])
      }
    }
  }
}

pub spec fn has_warning(lines: [Text]) -> Bool {
  any line in lines { line.bytes.starts_with("Warning: ".bytes) }
}

// Returns a line for each conflict.
pub fn conflict_lines(compiler: Compiler, conflicts: [Conflict]) -> List<Text> {
  conflicts.map(conflict => describe_conflict(compiler, conflict))
}

pub fn rejection(compiler: Compiler, conflicts: [Conflict]) -> List<Text> {
  conflict_lines(compiler, conflicts) + ["The mappings are rejected."]
}

fn describe_conflict(compiler: Compiler, conflict: Conflict) -> Text {
  claim names_conflict(result, conflict.first, conflict.second)

  Conflict { first, second, example } = conflict
  reason = if example.is_empty() {
    "both match /"  // To rustc, a prefix such as /. is the root.
  } else if prefixes.matches(compiler.compared(second.prefix), example) {
    "both match {example}"
  } else {
    made = Mapping { ..first, prefix: compiler.compared(first.prefix) }.apply(example)
    "{example} becomes {made}, which {second.prefix} matches"
  }

  "Conflict between {first.prefix} and {second.prefix}: {reason}."
}

pub fn lookalike_note(folder: Text) -> Text {
  "{folder} gets a flag that keeps it as it is, since compilers ignore folder boundaries."
}

// GCC's assembler applies the flags again, and no flag can keep a mapping from its own result.
pub fn warning(mapping: Mapping, leaked_paths: [Text]) -> Text? {
  claim (result is not none) == any path in leaked_paths { rewrites_twice(mapping, path.bytes) }

  path = try mapping.first_rewritten_twice(leaked_paths)
  "Warning: GCC may rewrite {path} twice, to {mapping.apply(mapping.apply(path))}."
}

// Returns the lines that end the reply with the flags.
pub fn summary(matched: Int, total: Int, has_gaps: Bool) -> List<Text> {
  var lines: List<Text> = [
    "These flags match {matched.with_commas()} of {total.with_noun("leak")}.",
  ]
  if has_gaps {
    lines.push("There may be more in what wasn't fully searched.")
  }

  lines
}
