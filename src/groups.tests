import ./sample_paths { path_of }

// Returns each group's prefix and size.
fn grouped(paths: Str, depth: Depth = default_depth) -> List<Text> {
  group(paths.words().map(path => "{path}"), depth)
    .map(found => "{found.prefix} {found.paths.size}")
}

test "a group's prefix is the longest folder that its paths share" {
  expect grouped("/home/ann/app/a.c /home/ann/app/lib/b.c /home/anna/x/c.c")
    == ["/home/ann/app 2", "/home/anna/x 1"]
  expect grouped("/tmp/b/app /tmp/b/app/a.c /tmp/b/apple/a.c") == ["/tmp/b 3"]
  expect grouped("").is_empty()
}

test "a file's name isn't taken for a folder" {
  expect grouped("/src/a.c /src/b.c /src /src/lib/c.c") == ["/src 3", "/src/lib 1"]
  expect grouped("/a.c") == ["/a.c 1"]
  expect grouped("/src/next.js /src/next.js/a.c") == ["/src/next.js 2"]
  expect grouped("/a.c /a.c/a.c /a.c/a.c/a.c /a.c/a.c/a.c//a", 3)
    == ["/a.c 1", "/a.c/a.c 1", "/a.c/a.c/a.c 2"]
}

test "the depth says how many folders have to be the same" {
  paths = "/home/ann/app/a.c /home/ann/.cargo/b.rs /home/bob/c.c"
  expect grouped(paths, 1) == ["/home 3"]
  expect grouped(paths, 2) == ["/home/ann 2", "/home/bob 1"]
  expect grouped(paths, 3) == ["/home/ann/app 1", "/home/ann/.cargo 1", "/home/bob 1"]
}

type Name = sample_paths.Name where it is :short | :longer | :file | :doubled
type Names = List<Name> where 1 <= it.size <= 4

test "a path is in the group with the longest prefix that matches it" (samples: List<Names>) {
  paths = Set.of(samples.map(names => path_of(names))).keys()
  found = group(paths, each(1, 2, 3))
  expect Set.of(found.map(one => one.prefix)).size == found.size
  expect found.all(one => prefixes.parse(one.prefix) == one.prefix)
  for path in paths {
    matching = found.filter(one => "{path}/".starts_with("{one.prefix}/"))
    expect matching.max_by(one => one.prefix.size) is some(longest) and longest.paths.has(path)
  }
}
