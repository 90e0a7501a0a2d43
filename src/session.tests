// Compares a session with a plain model, which finds conflicts by trying every short path.
import ./ignoring_model { should_hide }
import ./sample_paths { path_of, short_paths, texts_of }

const drawn_names: List<sample_paths.Name> = [:short, :longer, :other]

type Name = sample_paths.Name where drawn_names.has(it)
type Prefix = List<Name> where 1 <= it.size <= 2
type Replacement = List<Name> where it.size <= 2
type Step = map(Prefix, Replacement) | map_relative(Prefix) | unmap(Prefix)
type Steps = List<Step> where it.size <= 6

// A prefix followed by all of another is the longest path that a conflict can need.
fn tried_paths() -> List<Text> { short_paths(texts_of(drawn_names), 4) }

fn is_inside(path: Str, folder: Str) -> Bool { "{path}/".starts_with("{folder}/") }

fn gets_in_the_way(first: Mapping, second: Mapping, path: Str) -> Bool {
  is_inside(path, first.prefix)
    and (is_inside(path, second.prefix)
      or is_inside(first.replacement + path[first.prefix.size..], second.prefix))
}

// Returns the two prefixes of each pair that conflicts. Both they and the pairs are sorted.
fn conflicting_pairs(set: [Mapping]) -> List<List<Text>> {
  paths = tried_paths()
  var pairs = List<List<Text>>()
  for later, one in set {
    for other in set[..later] {
      if paths.any(path => gets_in_the_way(one, other, path) or gets_in_the_way(other, one, path)) {
        pairs.push([one.prefix, other.prefix].sorted())
      }
    }
  }

  pairs.sorted()
}

// Returns the flags that keep replacements as they are. Only /a is the start of another name.
fn keeping(set: [Mapping]) -> List<Mapping> {
  set
    .map(mapping => mapping.prefix + "b")
    .filter(folder => set.any(mapping => {
      is_inside(mapping.replacement, folder) and not is_inside(mapping.replacement, mapping.prefix)
    }))
    .map(folder => Mapping { prefix: folder, replacement: folder })
}

fn named_pairs(reply: Reply) -> List<List<Text>> {
  reply.lines
    .filter_map(line => {
      pair = (try line.strip_prefix("Conflict between ")).cut(':').0
      pair.split_text(" and ").map(prefix => "{prefix}").sorted()
    })
    .sorted()
}

// Starts a session on an output that holds just these leaks. `known` only bears on ignoring.
fn session_on(
  leaked: [Text],
  known: [Text] = [],
  depth: Depth = 2,
  compiler: Compiler = :gcc,
) -> Session {
  var findings = Findings.new(texts_of(drawn_names))
  findings.search("out", leaked.join("\n"))
  Session.new(compiler, findings, Ignores.new(known), depth)
}

fn Session.enter(edit self, line: Str) -> Reply { @run(commands.parse(line), _ => []) }

test "a session names just the pairs that conflict, or gives the latest mappings" (steps: Steps) {
  var session = session_on([]), model = Map<Text, Text>()
  for step in steps {
    (prefix, replacement) = match step {
      :map(from, to) => (path_of(from), path_of(to))
      :map_relative(from) => (path_of(from), ".")
      :unmap(from) => {
        if model.swap_remove(path_of(from)) is none {
          expect session.enter("unmap {path_of(from)}") fails Refused { .. }
        } else {
          _ = session.enter("unmap {path_of(from)}")
        }

        continue
      }
    }

    model[prefix] = replacement
    pairs = conflicting_pairs(model.map((from, to) => Mapping { prefix: from, replacement: to }))
    expect named_pairs(session.enter("map {prefix} '{replacement}'"))
      == pairs.filter(pair => pair.has(prefix))
  }

  set = model.map((prefix, replacement) => Mapping { prefix, replacement })
  pairs = conflicting_pairs(set)
  expect named_pairs(session.enter("maps")) == pairs

  reply = session.enter("done")
  expect named_pairs(reply) == pairs
  match reply.next {
    :rejected => expect not pairs.is_empty()
    :print_flags(printed) => {
      expect printed.in_order == (set + keeping(set)).sorted_by(mapping => mapping.prefix[..])
    }
    :leave | :ask_again => expect set.is_empty()
  }
}

fn applied(mapping: Mapping, path: Str) -> Text {
  if is_inside(path, mapping.prefix) {
    mapping.replacement + path[mapping.prefix.size..]
  } else {
    path
  }
}

// Returns the warnings for a set that's accepted. It tries each mapping twice on each path.
fn expected_warnings(set: [Mapping], leaked: [Text]) -> List<Text> {
  set.filter_map(mapping => {
    path = try leaked.sorted().first_where(path => {
      applied(mapping, applied(mapping, path)) != applied(mapping, path)
    })

    "Warning: GCC may rewrite {path} twice, to {applied(mapping, applied(mapping, path))}."
  })
}

fn expect_right_warnings(set: [Mapping], leaked: [Text]) {
  var session = session_on(leaked)
  for mapping in set {
    _ = session.enter("map {mapping.prefix} '{mapping.replacement}'")
  }

  reply = session.enter("done")
  warnings = reply.lines.filter(line => line.starts_with("Warning"))
  if reply.next is :rejected {
    expect warnings.is_empty()
  } else {
    expect warnings == expected_warnings(set, leaked)
    expect reply.lines[..reply.lines.size - 1].last_items(warnings.size) == warnings
  }
}

type Leak = List<Name> where 1 <= it.size <= 4

test "a mapping gets a warning exactly when it would rewrite a leak twice" (
  prefix: Prefix,
  leaked: List<Leak>,
) {
  for replacement in tried_paths().filter(path => path.count("/") <= 3) + ["", "."] {
    mapping = Mapping { prefix: path_of(prefix), replacement }
    expect_right_warnings([mapping], leaked.map(names => path_of(names)))
  }
}

test "several warnings are in the mappings' order, and a rejected set gets none" {
  replacements = ["", "/a", "/a/a", "/ab/a", "/b", "/b/b"]
  (first, second) = each(("/a", "/b"), ("/b", "/a"), ("/ab", "/a"), ("/b/b", "/a/a"))
  for one in replacements {
    for other in replacements {
      set = [
        Mapping { prefix: first, replacement: one },
        Mapping { prefix: second, replacement: other },
      ]
      expect_right_warnings(set, tried_paths().reversed())
    }
  }
}

type Choice =
  | ignore(Prefix)
  | ignore_groups(Number, Number)
  | unignore(Prefix)
  | depth(Number)
  | filter(Prefix)
  | map(Prefix, Replacement)

type Number = Int where 1 <= it <= 3

fn without_counts(reply: Reply) -> List<Text> {
  reply.lines.filter(line => not line.starts_with("These flags match"))
}

fn counts(reply: Reply) -> List<Text> { reply.lines.filter(line => line.contains("leak")) }

fn expect_as_if_never_found(leaked: List<Text>, known: [Text], choices: [Choice]) {
  var session = session_on(leaked, known), left = leaked
  var ignored = Set<Text>(), depth: Depth = 2, filter = "list", maps = List<Text>()
  for choice in choices {
    numbered = session_on(left, known, depth).entries.map(entry => entry.prefix)
    var is_wrong = false
    line = match choice {
      :ignore(names) => {
        ignored.add(path_of(names))
        "ignore {path_of(names)}"
      }
      :ignore_groups(one, other) => {
        is_wrong = max(one, other) > numbered.size
        if not is_wrong { ignored.extend([numbered[one - 1], numbered[other - 1]]) }
        "ignore {one} {other}"
      }
      :unignore(names) => {
        is_wrong = not ignored.swap_remove(path_of(names))
        "unignore {path_of(names)}"
      }
      :depth(number) => {
        depth = number
        "depth {number}"
      }
      :filter(names) => {
        filter = "filter {path_of(names)}"
        filter
      }
      :map(from, to) => {
        maps.push("map {path_of(from)} '{path_of(to)}'")
        maps[maps.size - 1]
      }
    }

    if is_wrong {
      expect session.enter(line) fails Refused { .. }
      continue
    }

    reply = session.enter(line)
    left = leaked.filter(path => not should_hide(path, ignored.keys(), known))
    var never_found = session_on(left, known, depth), never_ignored = session_on(leaked, known)
    for earlier in maps {
      _ = never_found.enter(earlier)
      _ = never_ignored.enter(earlier)
    }

    var listed = never_found.enter(filter).lines
    if left.size < leaked.size {
      if left.is_empty() { listed = ["No leaks are left."] }
      listed.push("Ignored {(leaked.size - left.size).with_noun("leak")}.")
    }

    if choice is not :map(_, _) { expect reply.lines == listed }
    expect session.enter("maps").lines == never_found.enter("maps").lines

    (done, plain) = (session.enter("done"), never_ignored.enter("done"))
    expect counts(done) == counts(never_found.enter("done"))
    expect done.next == plain.next and without_counts(done) == without_counts(plain)
  }

  expect session.enter("ignores").lines
    == if ignored.is_empty() { ["Nothing is ignored."] } else { ignored.keys().sorted() }
}

test "ignoring is like never finding the leaks, but for the flags, conflicts and warnings" (
  leaks: List<Leak>,
  folder: Prefix,
  choices: List<Choice>,
) {
  set_time_limit(120s)
  expect_as_if_never_found(leaks.map(names => path_of(names)), [path_of(folder)], choices)
}

test "that holds for any three choices that bear on each other" {
  leaked: List<Text> = ["/a/a", "/a/a/b", "/a/b/a", "/a/b/a", "/ab/a", "/b/a/b", "/b/b"]
  choices: List<Choice> = [
    :ignore([:short]),
    :ignore([:longer]),
    :ignore([:short, :other]),
    :ignore_groups(1, 3),
    :unignore([:short]),
    :depth(1),
    :filter([:other]),
    :map([:short], []),
    :map([:short, :short], [:short, :other]),
    :map([:longer], [:longer, :longer]),
  ]
  for first in choices {
    for second in choices {
      for third in choices {
        expect_as_if_never_found(leaked, ["/a/b"], [first, second, third])
      }
    }
  }
}

test "a conflict for rustc names the prefixes as they were typed" {
  (first, second, expected) = each(
    ("/a//b x", "/a/./b/c y", "/a//b and /a/./b/c: both match /a/b/c."),
    ("/./a /b/.", "/b//c y", "/./a and /b//c: /a/c becomes /b/./c, which /b//c matches."),
    ("/. x", "//. y", "/. and //.: both match /."),
  )
  var session = session_on([], compiler: :rustc)
  _ = session.enter("map {first}")
  conflict = "Conflict between {expected}"
  expect session.enter("map {second}").lines[1..] == [conflict]
  expect session.enter("maps").lines[2..] == [conflict]
  expect session.enter("done")
    == Reply { lines: [conflict, "The mappings are rejected."], next: :rejected }
}

// A name can be typed in several ways that are all the same to rustc.
table Padding | text: Str {
  bare        | ""
  slash       | "/"
  full_stop   | "/."
}

data Spelling { names: Replacement, paddings: [Padding; 2], has_final_stop: Bool }
type SpelledSet = List<(Spelling, Spelling, Bool)> where it.size <= 4

fn Spelling.typed(self) -> Text {
  var text = ""
  for index, name in @names { text.add("{@paddings[index].text}{name.text}") }
  if @has_final_stop { text + "/." } else { text }
}

// Each mapping is given as it's typed, and then in its plain spelling.
fn expect_right_for_rustc(given: [(Mapping, Mapping)]) {
  leaked: List<Text> = ["/a/a/a", "/a//b", "/ab/a", "/b/./b", "/b/b/b"]
  var session = session_on(leaked, compiler: :rustc), for_gcc = session_on(leaked)
  var latest = Map<Text, (Mapping, Mapping)>()
  for (typed, plain) in given {
    line = "map {typed.prefix} '{typed.replacement}'"
    expect session.enter(line).lines[0] == for_gcc.enter(line).lines[0]
    latest[typed.prefix] = (typed, plain)
  }

  set = latest.values()
  var pairs = List<List<Text>>()
  for later, (typed, plain) in set {
    for (other_typed, other_plain) in set[..later] {
      if not conflicting_pairs([plain, other_plain]).is_empty() {
        pairs.push([typed.prefix, other_typed.prefix].sorted())
      }
    }
  }

  reply = session.enter("done")
  expect named_pairs(reply) == pairs.sorted()
  match reply.next {
    :rejected => expect not pairs.is_empty()
    :print_flags(printed) => {
      expect pairs.is_empty() and reply.lines == for_gcc.enter("done").lines.last_items(1)
      flags = latest.keys().sorted().map(prefix => {
        replacement = latest[prefix].0.replacement
        "--remap-path-prefix={prefix}={if replacement == "" { "/" } else { replacement }}"
      })

      expect printed.line() == flags.join(" ")
    }
    :leave | :ask_again => expect set.is_empty()
  }
}

test "rustc gets one flag for each mapping, unless their plain spellings conflict" (
  set: SpelledSet,
) {
  expect_right_for_rustc(set.map(((from, to, is_relative)) => {
    // The root can only be typed with a full stop.
    prefix = if from.names.is_empty() { "/." } else { from.typed() }
    start = if is_relative { "." } else { "" }
    (
      Mapping { prefix, replacement: start + to.typed() },
      Mapping { prefix: path_of(from.names), replacement: start + path_of(to.names) },
    )
  }))
}

test "that holds for any two mappings of a few spellings" {
  prefixes = [("/a", "/a"), ("//a/.", "/a"), ("/a/./b", "/a/b"), ("/./ab", "/ab"), ("/.", "")]
  var mappings = List<(Mapping, Mapping)>()
  for (prefix, plain_prefix) in prefixes {
    for (replacement, plain) in prefixes[..] + [("", ""), (".", "."), (".//a", "./a")] {
      mappings.push(
        (Mapping { prefix, replacement }, Mapping { prefix: plain_prefix, replacement: plain })
      )
    }
  }

  for one in mappings {
    for other in mappings { expect_right_for_rustc([one, other]) }
  }
}
