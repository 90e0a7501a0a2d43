// pathtriage OUTPUT...
//
// Searches a build's outputs for absolute paths, lists them in groups, and turns the prefixes that
// the user picks into compiler flags. With --check, it fails if any leak isn't ignored.
import cli
import io
import system
import ./compilers { Compiler }
import ./dialog
import ./findings { Findings }
import ./groups
import ./ignore_file
import ./ignoring { Ignores, is_ignored }
import ./layout
import ./listing
import ./outputs
import ./prefixes
import ./session { Session }

const exit_rejected: u8 = 1
const exit_leaked: u8 = 1
const exit_failed: u8 = 2
const exit_incomplete: u8 = 3

type Outputs = List<cli.File> where it.size > 0

type TypedPrefix = Text
  where prefixes.parse(it) is not none, "has to be an absolute folder with no ="

// Finds absolute paths that leaked into a build's outputs, and helps you to map them away.
data Options {
  outputs: Outputs,                            // a file, or a folder to search all of
  known: List<TypedPrefix>,                    // a folder to find even inside other text
  ignore: List<TypedPrefix>,                   // a folder whose leaks are harmless
  ignore_from: List<cli.File>,                 // a file with such a folder on each line
  depth: groups.Depth = groups.default_depth,  // how many leading folders a group's paths share
  list: Bool,                                  // print the groups, and don't ask for commands
  check: Bool,                                 // print the groups in full, and fail if any is left
  rustc: Bool,                                 // print the flags for rustc, not for GCC or Clang
} where not (list and check), "--check can't be given with --list"

Options is cli.Cli {
  outputs as "OUTPUT",
  known as "-k --known PREFIX",
  ignore as "--ignore PREFIX",
  ignore_from as "--ignore-from FILE",
  depth as "-d --depth N"
}

fn prefix_from(typed: TypedPrefix) -> Text {
  prefixes.parse(typed) else panic("the option's type checks this")
}

// Returns the folders that the user named, and those that a build on this machine is likely to use.
fn known_prefixes(options: Options) -> List<Text> {
  var known = options.known.map(typed => prefix_from(typed))

  // A lone folder such as /src is left out, since it's also in the middle of many relative paths.
  for setting in [Env.get("HOME"), Env.get("TMPDIR"), Env.get("PWD")] {
    if setting is some(folder)
        and prefixes.parse(folder) is some(prefix)
        and prefix.count("/") > 1 {
      known.push(prefix)
    }
  }

  known
}

fn exit_finished(findings: Findings) -> u8 {
  if findings.gaps.is_empty() { 0 } else { exit_incomplete }
}

fn print_lines(lines: [Text]) { io.write_stdout(lines.join("\n") + "\n") }

fn report_ignored(findings: Findings, ignores: Ignores) {
  if layout.ignored_line(findings, ignores) is some(line) { io.print_error(line) }
}

fn check(findings: Findings, ignores: Ignores, depth: groups.Depth) -> u8 {
  spec is_clean = every path, _ in findings.counts { is_ignored(path.bytes, ignores) }
  claim if succeeds {
    result == if not is_clean { 1 } else if not findings.gaps.is_empty() { 3 } else { 0 }
  }

  left = listing.entries(findings, ignores, depth)
  for entry in left { print_lines(layout.detailed_lines(entry, findings)) }
  report_ignored(findings, ignores)
  if left.is_empty() { exit_finished(findings) } else { exit_leaked }
}

fn run(options: Options) -> u8 {
  known = known_prefixes(options)
  var ignores = Ignores.new(known)
  for typed in options.ignore { ignores.add(prefix_from(typed)) }
  for file in options.ignore_from {
    listed = ignore_file.parse(io.read(file.path())) catch ignore_file.WrongLine(line) {
      place = system.unquoted_line("{file.text()}:{line.number}")
      return io.report(
        exit_failed,
        "pathtriage: {place}: expected an absolute folder with no = or control character",
      )
    }

    for prefix in listed { ignores.add(prefix) }
  }

  var findings = Findings.new(known)
  for output in options.outputs { outputs.search(edit findings, output.path(), output.text()) }
  for gap in findings.gaps {
    Log.line("pathtriage: {gap.file} wasn't fully searched: {system.unquoted_line(gap.reason)}")
  }

  if options.check { return check(findings, ignores, options.depth) }

  finished = exit_finished(findings)
  if options.list {
    for entry in listing.entries(findings, ignores, options.depth) {
      print_lines(layout.lines(entry))
    }

    report_ignored(findings, ignores)
    return finished
  }

  compiler: Compiler = if options.rustc { :rustc } else { :gcc }
  match dialog.run(Session.new(compiler, findings, ignores, options.depth)) {
    :finished => finished
    :rejected => exit_rejected
    :mistake => exit_failed
  }
}

fn main() -> u8 {
  claim never uses files except [files.read]

  options = cli.read<Options>("pathtriage") catch e { return cli.report(e) }
  run(options) catch e { io.report(exit_failed, "pathtriage: {e}") }
}
