fn mapping(prefix: Str, replacement: Str) -> Mapping { Mapping { prefix, replacement } }

// Returns each conflict as its two prefixes and its example.
fn reported(set: [Mapping]) -> List<Text> {
  conflicts(set).map(found => "{found.first.prefix} {found.second.prefix} {found.example}")
}

test "one prefix can't contain another" {
  expect reported([mapping("/a", "x"), mapping("/a/b", "y")]) == ["/a /a/b /a/b"]
  expect reported([mapping("/a/b", "y"), mapping("/a", "x")]) == ["/a/b /a /a/b"]
  expect reported([mapping("/a", "x"), mapping("/a", "x")]) == ["/a /a /a"]
}

test "a replacement can't create what another prefix matches" {
  expect reported([mapping("/a", "/b"), mapping("/b", "x")]) == ["/a /b /a"]
  expect reported([mapping("/b", "x"), mapping("/a", "/b/c")]) == ["/a /b /a"]
  expect reported([mapping("/a", "/b"), mapping("/b/c", "x")]) == ["/a /b/c /a/c"]
  expect reported([mapping("/a", ""), mapping("/b", "x")]) == ["/a /b /a/b"]
}

test "sets that only look alike are accepted" {
  expect reported([]).is_empty()
  expect reported([mapping("/a", "/a/b")]).is_empty()
  expect reported([mapping("/a", "."), mapping("/ab", ".")]).is_empty()
  expect reported([mapping("/a", "/bc"), mapping("/b", "/ac")]).is_empty()
  expect reported([mapping("/a/b", "x"), mapping("/b", "y")]).is_empty()
}

test "each pair is reported once" {
  set = [mapping("/a", "/b"), mapping("/b", "/a"), mapping("/c", "x"), mapping("/c/d", "y")]
  expect reported(set) == ["/a /b /a", "/c /c/d /c/d"]
  expect check(set) fails Rejected { .. }
}
