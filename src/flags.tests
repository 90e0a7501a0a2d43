import ./sample_paths { path_of }

fn line_for(pairs: [(Str, Str)], leaked_paths: [Text]) -> Text {
  set = mappings.check(:gcc, pairs.map(((prefix, replacement)) => Mapping { prefix, replacement }))
  Flags.for_gcc(set, leaked_paths).line()
}

test "each mapping is one word for a shell" {
  expect line_for([("/a", "")], []) == "-ffile-prefix-map=/a="
  expect line_for([("/a", "~/b")], []) == "-ffile-prefix-map=/a='~/b'"
  expect line_for([("/b", "."), ("/a b", "$(x)")], [])
    == "-ffile-prefix-map='/a b'='$(x)' -ffile-prefix-map=/b=."
}

type Side = Text where prefixes.fits_in_flag(it)

test "a shell and a compiler read back each side as it was" (name: Side, replacement: Side) {
  words = shlex.split(line_for([("/{name}", replacement)], ["/{name}x"]))

  // The replacement can be in a lookalike folder too.
  var kept = Set.of(["/{name}x"])
  if replacement.strip_prefix("/{name}")?.cut('/').0 is some(rest) and not rest.is_empty() {
    kept.add("/{name}{rest}")
  }

  expect words
    == ["-ffile-prefix-map=/{name}={replacement}"]
      + kept.keys().sorted().map(folder => "-ffile-prefix-map={folder}={folder}")
}

test "a leaked folder whose name only starts with a prefix is protected" {
  expect line_for([("/home/ann", ".")], ["/home/ann/a.c", "/home/anna/b.c", "/home/anna/c.c"])
    == "-ffile-prefix-map=/home/ann=. -ffile-prefix-map=/home/anna=/home/anna"
}

test "a mapping inside a lookalike folder comes after the flag that protects the folder" {
  expect line_for([("/ab/c", "y"), ("/a", "x")], ["/ab/cd/e", "/ab/c/e", "/ab/e"]).words().list()
    == [
      "-ffile-prefix-map=/a=x",
      "-ffile-prefix-map=/ab=/ab",
      "-ffile-prefix-map=/ab/c=y",
      "-ffile-prefix-map=/ab/cd=/ab/cd",
    ]
}

test "a replacement whose name only starts with a prefix is protected" {
  expect line_for([("/build", "/src/app-1.0"), ("/src/app", "vendor")], ["/build/a.c"])
      .words()
      .list()
    == [
      "-ffile-prefix-map=/build=/src/app-1.0",
      "-ffile-prefix-map=/src/app=vendor",
      "-ffile-prefix-map=/src/app-1.0=/src/app-1.0",
    ]
}

test "so is a path that only starts with its own prefix once it's rewritten" {
  expect line_for([("/build/pkg", "/build")], ["/build/pkg/pkgconfig/a.h"])
    == "-ffile-prefix-map=/build/pkg=/build -ffile-prefix-map=/build/pkgconfig=/build/pkgconfig"
}

// What GCC does: it uses the last flag whose prefix the path starts with, wherever that ends.
fn as_gcc_would(flags: Str, path: Str) -> Text {
  words = shlex.split(flags) else panic("a quote is open")
  for _, word in reverse words {
    [_, prefix, replacement] = word.split('=').list() else panic("a flag has three parts")
    if path.strip_prefix(prefix) is some(rest) { return replacement + rest }
  }

  path
}

type Name = sample_paths.Name where it is :short | :longer | :longest
type Names = List<Name> where 1 <= it.size <= 3
type Chosen = List<Names> where it.size <= 4

test "a compiler rewrites leaked paths only at folder boundaries" (
  chosen: Chosen,
  leaked: List<Names>,
) {
  // The replacements are relative, so only prefixes that contain each other can conflict.
  var pairs = List<(Text, Text)>()
  for index, names in chosen {
    prefix = path_of(names) + "/"
    if not pairs.any(((had, _)) => prefix.starts_with(had + "/") or had.starts_with(prefix)) {
      pairs.push((path_of(names), "to{index}"))
    }
  }

  paths = leaked.map(names => path_of(names))
  flags = line_for(pairs.map(((prefix, to)) => (prefix[..], to[..])), paths)
  for path in paths {
    var expected = path
    for (prefix, to) in pairs {
      if (path + "/").starts_with(prefix + "/") { expected = to + path[prefix.size..] }
    }

    expect as_gcc_would(flags, path) == expected
  }
}

test "a shell and rustc read back each side as it was" (name: Side, replacement: Side) {
  set = mappings.check(:rustc, [Mapping { prefix: "/{name}", replacement }])
  expect shlex.split(Flags.for_rustc(set).line())
    == ["--remap-path-prefix=/{name}={if replacement.is_empty() { "/" } else { replacement }}"]
}
