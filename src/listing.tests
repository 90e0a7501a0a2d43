// The claims start at the counts that were found and stop at the entries. This goes from the
// outputs' bytes to the lines that are shown.
import ./layout

table Leak | path: Str         | group: Str {
  main     | "/opt/app/main.c" | "/opt/app"
  util     | "/opt/app/util.c" | "/opt/app"
  apple    | "/opt/apple/a.c"  | "/opt/apple"
  sdk      | "/srv/sdk/api.h"  | "/srv/sdk"
}

type File = a | b | c

// Returns each name and how often it's repeated, with the highest count first and ties by name.
fn tally(names: [Text]) -> List<(Text, Int)> {
  Set.of(names)
    .map(name => (name, names.count(other => other == name)))
    .sorted_by(((name, count)) => (-count, name[..]))
}

test "the list agrees with a tally of the leaks that were planted" (planted: List<(File, Leak)>) {
  var findings = Findings.new([])
  for file in File.all {
    leaks = planted.filter(((holder, _)) => holder == file)
    findings.search(file.name, leaks.map(((_, leak)) => leak.path).join("\0"))
  }

  var expected = List<Text>()
  for index, (group, count) in tally(planted.map(((_, leak)) => "{leak.group}")) {
    inside = planted.filter(((_, leak)) => leak.group == group)
    files = tally(inside.map(((file, _)) => "{file.name}"))
    paths = tally(inside.map(((_, leak)) => "{leak.path}")).sorted()
    expected.push(
      "{index + 1}. {group} ({count.with_noun("leak")} in {files.size.with_noun("file")})"
    )
    for (name, times) in files { expected.push("{times} {name}") }
    expected.push("Paths:")
    for (name, times) in paths { expected.push("{times} {name}") }
  }

  shown =
    entries(findings, Ignores.new([]), 2).flat_map(entry => layout.detailed_lines(entry, findings))
  expect shown.map(line => line.words().list().join(" ")) == expected
}
