fn mapping(prefix: Str, replacement: Str) -> Mapping { Mapping { prefix, replacement } }

// Returns each conflict as its two prefixes and its example.
fn reported_for(compiler: Compiler, set: [Mapping]) -> List<Text> {
  conflicts(compiler, set)
    .map(found => "{found.first.prefix} {found.second.prefix} {found.example}")
}

// The compilers agree on a set that has no extra slash or lone full stop.
fn reported(set: [Mapping]) -> List<Text> {
  expect reported_for(:rustc, set) == reported_for(:gcc, set)
  reported_for(:gcc, set)
}

test "one prefix can't contain another" {
  expect reported([mapping("/a", "x"), mapping("/a/b", "y")]) == ["/a /a/b /a/b"]
  expect reported([mapping("/a/b", "y"), mapping("/a", "x")]) == ["/a/b /a /a/b"]
  expect reported([mapping("/a", "x"), mapping("/a", "x")]) == ["/a /a /a"]
}

test "a replacement can't create what another prefix matches" {
  expect reported([mapping("/a", "/b"), mapping("/b", "x")]) == ["/a /b /a"]
  expect reported([mapping("/b", "x"), mapping("/a", "/b/c")]) == ["/a /b /a"]
  expect reported([mapping("/a", "/b"), mapping("/b/c", "x")]) == ["/a /b/c /a/c"]
  expect reported([mapping("/a", ""), mapping("/b", "x")]) == ["/a /b /a/b"]
}

test "sets that only look alike are accepted" {
  expect reported([]).is_empty()
  expect reported([mapping("/a", "/a/b")]).is_empty()
  expect reported([mapping("/a", "."), mapping("/ab", ".")]).is_empty()
  expect reported([mapping("/a", "/bc"), mapping("/b", "/ac")]).is_empty()
  expect reported([mapping("/a/b", "x"), mapping("/b", "y")]).is_empty()
}

test "each pair is reported once" {
  set = [mapping("/a", "/b"), mapping("/b", "/a"), mapping("/c", "x"), mapping("/c/d", "y")]
  expect reported(set) == ["/a /b /a", "/c /c/d /c/d"]
  expect check(each(Compiler.all), set) fails Rejected { .. }
}

test "an extra slash or a lone full stop doesn't hide a conflict from rustc" {
  (one, other, conflict) = each(
    (mapping("/a//b", "x"), mapping("/a/b", "y"), "/a//b /a/b /a/b"),
    (mapping("/a/b/c", "x"), mapping("/a/./b", "y"), "/a/b/c /a/./b /a/b/c"),
    (mapping("/a/.", "x"), mapping("/a/b", "y"), "/a/. /a/b /a/b"),
    (mapping("/.", "x"), mapping("/a", "y"), "/. /a /a"),
    (mapping("/a", "//b"), mapping("/b", "y"), "/a /b /a"),
    (mapping("/b//c/d", "x"), mapping("/./a", "/b/c/."), "/./a /b//c/d /a/d"),
    (mapping("/a", "/."), mapping("/b", "y"), "/a /b /a/b"),
  )
  expect reported_for(:rustc, [one, other]) == [conflict]
  expect reported_for(:gcc, [one, other]).is_empty()
}

test "rustc resolves no .., and takes no relative path for an absolute one" {
  expect reported([mapping("/a/../b", "x"), mapping("/b", "y")]).is_empty()
  expect reported([mapping("/a", each(".", "./.", "./b", ".//b")), mapping("/b", "y")]).is_empty()
}
