// Reads the commands that the user types.
import shlex
import ./groups { Depth }
import ./prefixes

// A command that can't be carried out, and changes nothing.
pub data Refused { reason: Text }

pub fn Refused.message(self) -> Text { "Error: {@reason}." }

pub type Target = group(Int) | prefix(Text)

pub type Command =
  | nothing
  | help
  | list
  | filter(Text)
  | show(Int)
  | depth(Depth)
  | ignore(List<Target>)
  | unignore(Text)
  | ignores
  | pick
  | map(Target, Text)
  | unmap(Target)
  | maps
  | done
  | quit

pub const help = """
  list             list all the groups
  filter TEXT      list the groups that match part of a path
  show NUMBER      list all of a group's files and paths
  depth N          regroup by the first N folders; a higher N splits groups
  ignore GROUP...  hide the leaks below each group's prefix, or below any prefix
  unignore PREFIX  stop ignoring a prefix
  ignores          show the ignored prefixes, as lines for --ignore-from
  pick             choose prefixes from a menu of the listed groups
  map GROUP NEW    replace a prefix with NEW; GROUP is a group's number, or any prefix
  unmap GROUP      drop a mapping
  maps             show the mappings, and any conflicts between them
  done             check the mappings and print them as compiler flags
  quit             leave without printing flags
  """

pub fn parse(line: [u8]) -> Command {
  text = line.utf8() else fail Refused { reason: "that line isn't UTF-8" }

  // A filter's text is taken as it's typed, with no quoting.
  if text.words_n(2) is ["filter", typed] { return :filter(typed.trim()) }
  words = shlex.split(text) else fail Refused { reason: "a quote is left open" }
  match words {
    [] => :nothing
    ["help"] => :help
    ["list"] => :list
    ["show", word] if word.to_int() is some(number) => :show(number)
    ["depth", word] if word.to_int() is some(n) and Depth.of(n) is some(depth) => :depth(depth)
    ["ignore", _, ..] => :ignore(words[1..].map(word => parse_target(word)))
    ["unignore", word] if prefixes.parse(word) is some(prefix) => :unignore(prefix)
    ["ignores"] => :ignores
    ["pick"] => :pick
    ["map", target, replacement] => :map(parse_target(target), parse_replacement(replacement))
    ["unmap", target] => :unmap(parse_target(target))
    ["maps"] => :maps
    ["done"] => :done
    ["quit"] => :quit
    [name, ..] => fail Refused { reason: usage(name) }
  }
}

fn usage(name: Str) -> Text {
  line = help.lines().first_where(line => line.cut(' ').0 == name)
  if line is some(found) { return "usage: {found.cut_text("  ").0}" }
  "there's no command called {name}; type help for a list"
}

fn parse_target(word: Str) -> Target {
  if word.to_int() is some(number) { return :group(number) }
  prefix = prefixes.parse(word) else fail Refused {
    reason: "expected a group's number, or an absolute folder with no = or control character",
  }

  :prefix(prefix)
}

// Slashes at the end are dropped, since the rest of a path brings its own.
pub fn parse_replacement(typed: Str) -> Text {
  if not prefixes.fits_in_flag(typed) {
    fail Refused { reason: "a replacement can't hold = or a control character" }
  }

  typed.trim_end_chars("/")
}

expect parse("  map 2   ./ ") == :map(:group(2), ".")
expect parse("map '/a b/' /") == :map(:prefix("/a b"), "")
expect parse(" filter ann's  app ") == :filter("ann's  app")
expect parse(each("filter", "show x", "depth 0")) fails Refused { .. }
expect parse("map 2") fails Refused { reason: "usage: map GROUP NEW" }
expect parse(each("map a b", "map / b", "map 1 a=b", "map 1 'a", "mop")) fails Refused { .. }
expect parse([0xff]) fails Refused { .. }
expect parse("ignore 2 '/a b/' 1") == :ignore([:group(2), :prefix("/a b"), :group(1)])
expect parse("ignore") fails Refused { reason: "usage: ignore GROUP..." }
expect parse("unignore /a/") == :unignore("/a")

expect parse(each("unignore 1", "unignore /a /b")) fails Refused {
  reason: "usage: unignore PREFIX",
}

expect parse(each("ignore 1 a", "ignore /a=b", "ignores /a")) fails Refused { .. }
