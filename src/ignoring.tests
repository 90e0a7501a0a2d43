import ./ignoring_model { should_hide }
import ./sample_paths { path_of, short_paths, texts_of }

fn ignores_of(ignored: [Text], known: [Text] = []) -> Ignores {
  var ignores = Ignores.new(known)
  for prefix in ignored { ignores.add(prefix) }
  ignores
}

test "an ignored prefix matches from a path's start, up to a folder boundary" {
  ignores = ignores_of(["/usr/include", "/opt/é"])
  expect ignores.hides(each("/usr/include", "/usr/include/a.h", "/opt/é/é"))
  expect not ignores.hides(each("/usr", "/usr/includes/a.h", "/sdk/usr/include/a.h", "/opt/éé"))
  expect not ignores_of([]).hides("/usr/include")
}

test "a known prefix that ends beyond the longest ignored one keeps a leak" {
  (source, debug) = ("/usr/src/app/a.c", "/usr/lib/debug/usr/src/app/a.dbg")
  system = ignores_of(["/usr"], known: ["/usr/src/app"])
  expect not system.hides(each(source, debug, "/usr/src/app", "/usr/../usr/src/app"))
  expect not system.hides("/usr/src/apple/a.c")
  expect system.hides(each("/usr/src/ap", "/usr/src", "/usr/lib/myusr/src/app"))

  both = ignores_of(["/usr/src/app", "/usr"], known: ["/usr/src/app"])
  expect both.hides(source) and not both.hides(debug)
  expect not both.hides("/usr/src/app/out/usr/src/app/a.c")
}

test "a known prefix counts where it overlaps itself, but not if it's one folder" {
  expect not ignores_of(["/a/a"], known: ["/a/a"]).hides("/a/a/a")
  expect ignores_of(["/usr"], known: ["/src", "//src"]).hides("/usr//src/a.c")
}

const drawn_names: List<sample_paths.Name> = [:short, :longer, :doubled]

type Name = sample_paths.Name where drawn_names.has(it)
type Prefix = List<Name> where 1 <= it.size <= 3

test "each short path is hidden just when a plain model says so" (
  ignored_names: List<Prefix>,
  known_names: List<Prefix>,
) {
  ignored = ignored_names.map(names => path_of(names))
  known = known_names.map(names => path_of(names))
  ignores = ignores_of(ignored, known)
  for path in short_paths(texts_of(drawn_names), 5) {
    expect ignores.hides(path) == should_hide(path, ignored, known)
  }
}
