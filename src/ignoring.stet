// Which leaks the user has said are harmless.
import ./prefixes

pub type Ignores {
  // The known prefixes, which keep a build folder from being ignored along with what it's in.
  known: List<Text>,
  ignored: Set<Text> = Set(),
  // Only a path's starts of these sizes are looked up, so a deep path doesn't take quadratic time.
  sizes: Set<Int> = Set(),
}

pub fn Ignores.new(known_prefixes: [Text]) -> Ignores { Ignores { known: copy known_prefixes } }

pub fn Ignores.add(edit self, prefix: Str) {
  @sizes.add(prefix.size)
  @ignored.add(prefix)
}

// Returns false if the prefix isn't ignored. Its size is kept, since another may have the same.
pub fn Ignores.remove(edit self, prefix: Str) -> Bool { @ignored.swap_remove(prefix) }

pub fn Ignores.in_order(self) -> List<Text> { @ignored.keys().sorted() }

pub fn Ignores.hides(self, path: Str) -> Bool {
  @longest_match(path) is some(size) and not @has_known_beyond(path, size)
}

// Returns the size of the longest ignored prefix that matches the path.
fn Ignores.longest_match(self, path: Str) -> Int? {
  if @ignored.is_empty() { return none }
  for end in reverse 0..path.size + 1 {
    if is_boundary(path, end) and @sizes.has(end) and @ignored.has(path[..end]) { return end }
  }

  none
}

fn Ignores.has_known_beyond(self, path: Str, size: Int) -> Bool {
  for end in size + 1..path.size + 1 {
    if is_boundary(path, end) and @known.any(known => {
      path[..end].ends_with(known) and prefixes.has_two_folders(known.bytes)
    }) {
      return true
    }
  }

  false
}

fn is_boundary(path: Str, at: Int) -> Bool { at == path.size or path[at] == '/' }
