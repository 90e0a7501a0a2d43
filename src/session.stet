// The user's choices, and what each command does to them. It uses no ports.
import shlex
import ./commands { Command, Refused, Target }
import ./compilers { Compiler }
import ./filtering
import ./findings { Findings }
import ./flags {
  Flags, is_compiled_as_mapped, is_compiled_twice, is_one_for_each, is_rewritten_once,
}
import ./groups { Depth }
import ./ignoring { Ignores }
import ./layout
import ./listing { Entry }
import ./mappings { CheckedSet, Mapping, is_free_of_conflicts }
import ./prefixes
import ./wording { has_warning, names_each_conflict }

pub type Session {
  compiler: Compiler,
  findings: Findings,
  ignores: Ignores,
  depth: Depth,
  entries: List<Entry>,
  filter: Text = "",
  chosen: List<Mapping> = [],
}
  // The groups are never out of date.
  claim @entries == listing.entries(@findings, @ignores, @depth)

// What happens after a reply's lines have been shown.
pub type Next = ask_again | rejected | print_flags(Flags) | leave

pub data Reply { lines: List<Text>, next: Next = :ask_again }

pub fn Session.new(
  compiler: Compiler,
  take findings: Findings,
  take ignores: Ignores,
  depth: Depth,
) -> Session {
  entries = listing.entries(findings, ignores, depth)
  Session { compiler, findings, ignores, depth, entries }
}

// `pick` asks the user for mappings for some of the entries that it's given.
pub fn Session.run<E>(
  edit self,
  command: Command,
  pick: fn([Entry]) -> List<Mapping> fails E | Refused,
) -> Reply {
  // Whichever command gives flags, they're for the user's compiler, and a set with no conflict.
  claim if succeeds and result.next is :print_flags(printed) {
    printed.compiler == @compiler and is_free_of_conflicts(@compiler, @chosen)
  }

  // rustc's are one for each of the user's mappings, and no other.
  claim if @compiler is :rustc and succeeds and result.next is :print_flags(printed) {
    is_one_for_each(printed.in_order, @chosen) and not has_warning(result.lines)
  }

  // GCC's are right for the user's mappings and for all that leaked.
  claim if @compiler is :gcc and succeeds and result.next is :print_flags(printed) {
    every path, _ in @findings.counts {
      is_compiled_as_mapped(printed.in_order, @chosen, path.bytes)
        and every mapping in @chosen { is_rewritten_once(printed.in_order, mapping, path.bytes) }
    }
  }

  // They come with a warning if applying them again would change a leaked path again.
  claim if @compiler is :gcc and succeeds and result.next is :print_flags(printed) {
    has_warning(result.lines)
      or every path, _ in @findings.counts { not is_compiled_twice(printed.in_order, path.bytes) }
  }

  claim if succeeds and result.next is :rejected {
    not is_free_of_conflicts(@compiler, @chosen)
      and names_each_conflict(@compiler, result.lines, @chosen)
  }

  claim identical(@findings, old @findings) and @compiler == old @compiler

  // Ignoring keeps the other choices, and changes nothing if it's refused.
  claim if command is :ignore(_) | :unignore(_) {
    @chosen == old @chosen
      and @depth == old @depth
      and @filter == old @filter
      and (succeeds or identical(self, old self))
  }

  // Finishing leaves the mappings as they are, and gives one of those two if there are any.
  claim if command is :done {
    succeeds
      and @chosen == old @chosen
      and (@chosen.is_empty() or result.next is :print_flags(_) | :rejected)
  }

  match command {
    :nothing => Reply { lines: [] }
    :help => Reply { lines: commands.help.lines().map(line => "{line}") }
    :list => @set_filter("")
    :filter(typed) => @set_filter(typed)
    :show(number) => Reply { lines: layout.detailed_lines(@entry(number), @findings) }
    :depth(depth) => @regroup(@ignores, depth)
    :ignore(targets) => @ignore(targets)
    :unignore(prefix) => @unignore(prefix)
    :ignores => Reply { lines: @ignored_prefixes() }
    :pick => {
      shown = filtering.matching(@entries, @filter).map(index => @entries[index])
      if shown.is_empty() { fail Refused { reason: "no groups are listed" } }
      for mapping in pick(shown) { @choose(mapping) }
      Reply { lines: @maps() }
    }
    :map(target, replacement) => {
      Reply { lines: @map(Mapping { prefix: @prefix_of(target), replacement }) }
    }
    :unmap(target) => Reply { lines: [@unmap(@prefix_of(target))] }
    :maps => Reply { lines: @maps() }
    :done => @finish()
    :quit => Reply { lines: [], next: :leave }
  }
}

pub fn Session.list(self) -> List<Text> {
  var lines = @group_lines()
  if layout.ignored_line(@findings, @ignores) is some(line) { lines.push(line) }
  lines
}

fn Session.group_lines(self) -> List<Text> {
  if @findings.counts.is_empty() { return ["No absolute paths were found."] }
  if @entries.is_empty() { return ["No leaks are left."] }
  shown = filtering.matching(@entries, @filter)
  if shown.is_empty() { return ["No group matches {@filter}."] }
  shown.flat_map(index => layout.brief_lines(@entries[index]))
}

fn Session.set_filter(edit self, typed: Str) -> Reply {
  @filter = typed
  Reply { lines: @list() }
}

fn Session.regroup(edit self, take ignores: Ignores, depth: Depth) -> Reply {
  @entries = listing.entries(@findings, ignores, depth)
  @ignores = ignores
  @depth = depth
  Reply { lines: @list() }
}

// This works on a copy, so that nothing changes if a later target is wrong.
fn Session.ignore(edit self, targets: [Target]) -> Reply {
  var ignores = @ignores
  for target in targets { ignores.add(@prefix_of(target)) }
  @regroup(ignores, @depth)
}

fn Session.unignore(edit self, prefix: Text) -> Reply {
  var ignores = @ignores
  if not ignores.remove(prefix) { fail Refused { reason: "{prefix} isn't ignored" } }
  @regroup(ignores, @depth)
}

fn Session.ignored_prefixes(self) -> List<Text> {
  ignored = @ignores.in_order()
  if ignored.is_empty() { ["Nothing is ignored."] } else { ignored }
}

fn Session.entry(self, number: Int) -> read Entry {
  if not (1 <= number <= @entries.size) { fail Refused { reason: "there's no group {number}" } }
  @entries[number - 1]
}

fn Session.prefix_of(self, target: Target) -> Text {
  match target {
    :group(number) => @entry(number).prefix
    :prefix(prefix) => prefix
  }
}

// A mapping that conflicts is kept, since the user may want to drop the other one.
fn Session.choose(edit self, mapping: Mapping) {
  @chosen.retain(other => other.prefix != mapping.prefix)
  @chosen.push(mapping)
}

fn Session.map(edit self, mapping: Mapping) -> List<Text> {
  @choose(mapping)
  involved = mappings.conflicts(@compiler, @chosen)
    .filter(conflict => conflict.first == mapping or conflict.second == mapping)
  [@describe(mapping)] + wording.conflict_lines(@compiler, involved)
}

fn Session.unmap(edit self, prefix: Text) -> Text {
  index = @chosen.find_where(mapping => mapping.prefix == prefix)
    else fail Refused { reason: "{prefix} isn't mapped" }
  _ = @chosen.remove(index)
  "{prefix} is no longer mapped."
}

fn Session.maps(self) -> List<Text> {
  if @chosen.is_empty() { return ["Nothing is mapped."] }
  @chosen.map(mapping => @describe(mapping))
    + wording.conflict_lines(@compiler, mappings.conflicts(@compiler, @chosen))
}

fn Session.finish(self) -> Reply {
  if @chosen.is_empty() { return Reply { lines: ["Nothing is mapped."], next: :leave } }
  set = mappings.check(@compiler, @chosen) catch rejected {
    return Reply { lines: wording.rejection(@compiler, rejected.conflicts), next: :rejected }
  }

  // Ignored paths are among these, since a compiler would rewrite them all the same.
  (printed, notes) = flags_and_notes(set, @findings.counts.keys())
  Reply { lines: notes + @summary(), next: :print_flags(printed) }
}

// Returns the flags for the set's compiler, and what the user has to be told about them.
fn flags_and_notes(set: CheckedSet, leaked_paths: [Text]) -> (Flags, List<Text>) {
  claim if set.compiler is :gcc {
    has_warning(result.1)
      or every path in leaked_paths { not is_compiled_twice(result.0.in_order, path.bytes) }
  }

  match set.compiler {
    :gcc => {
      printed = Flags.for_gcc(set, leaked_paths)
      notes = printed.lookalikes.map(folder => wording.lookalike_note(folder))
        + set.mappings.filter_map(mapping => wording.warning(mapping, leaked_paths))
      (printed, notes)
    }
    :rustc => (Flags.for_rustc(set), [])
  }
}

fn Session.summary(self) -> List<Text> {
  total = @findings.count_where(path => not @ignores.hides(path))
  wording.summary(@count_matched(@chosen), total, has_gaps: not @findings.gaps.is_empty())
}

// Whatever is ignored, the same mappings give the same flags, and the same lines but for the count.
pub proof fn ignoring_changes_no_flag(one: Session, other: Session) {
  require identical(one.findings, other.findings), one.chosen == other.chosen
  require one.compiler == other.compiler
  claim one.finish().next == other.finish().next
  claim one.finish().lines.size == other.finish().lines.size
  claim every index, line in one.finish().lines {
    line == other.finish().lines[index] or line.bytes.starts_with("These flags match ".bytes)
  }
}

fn Session.count_matched(self, set: [Mapping]) -> Int {
  @findings.count_where(path => {
    set.any(mapping => prefixes.matches(mapping.prefix, path)) and not @ignores.hides(path)
  })
}

fn Session.describe(self, mapping: Mapping) -> Text {
  count = @count_matched([mapping])
  "{mapping.prefix} -> {shlex.quote(mapping.replacement)}  (matches {count.with_noun("leak")})"
}
