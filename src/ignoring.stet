// Which leaks the user has said are harmless.
import ./prefixes { ends_at_boundary, has_two_folders_spec }

pub type Ignores {
  // The known prefixes, which keep a build folder from being ignored along with what it's in.
  pub readonly known: List<Text>,
  pub readonly ignored: Set<Text> = Set(),
  // Only a path's starts of these sizes are looked up, so a deep path doesn't take quadratic time.
  sizes: Set<Int> = Set(),
}
  claim every prefix in @ignored { @sizes.has(prefix.size) }

// What `Ignores.protects` has to give: whether the path spells a known prefix of two or more
// folders, which ends beyond its first `size` bytes.
pub spec fn protects_spec(path: [u8], size: Int, known: [Text]) -> Bool {
  any folder in known {
    has_two_folders_spec(folder.bytes) and any start in 0..path.size {
      path[start..].starts_with(folder.bytes) and start + folder.size > size
    }
  }
}

pub spec fn is_longest_match(size: Int, ignored: Set<Text>, path: [u8]) -> Bool {
  (any prefix in ignored { ends_at_boundary(prefix.bytes, path) and prefix.size == size })
    and every prefix in ignored {
      if ends_at_boundary(prefix.bytes, path) { prefix.size <= size }
    }
}

pub spec fn is_ignored(path: [u8], ignores: Ignores) -> Bool {
  any size in 0..=path.size {
    is_longest_match(size, ignores.ignored, path) and not protects_spec(path, size, ignores.known)
  }
}

pub fn Ignores.new(known_prefixes: [Text]) -> Ignores {
  claim result.known == known_prefixes and result.ignored.is_empty()

  Ignores { known: copy known_prefixes }
}

pub fn Ignores.add(edit self, prefix: Str) {
  @sizes.add(prefix.size)
  @ignored.add(prefix)
}

// Returns false if the prefix isn't ignored. Its size is kept, since another may have the same.
pub fn Ignores.remove(edit self, prefix: Str) -> Bool { @ignored.swap_remove(prefix) }

pub fn Ignores.in_order(self) -> List<Text> { @ignored.keys().sorted() }

pub fn Ignores.hides(self, path: Str) -> Bool {
  claim result == is_ignored(path.bytes, self)

  // Wherever a path spells a build folder, and whatever follows, only a prefix that reaches as far
  // can hide it.
  claim every folder in @known {
    every start in 0..path.size {
      if result
          and has_two_folders_spec(folder.bytes)
          and path.bytes[start..].starts_with(folder.bytes) {
        any prefix in @ignored {
          ends_at_boundary(prefix.bytes, path.bytes) and prefix.size >= start + folder.size
        }
      }
    }
  }

  @longest_match(path) is some(size) and not @protects(path, size)
}

// Returns the size of the longest ignored prefix that matches the path.
fn Ignores.longest_match(self, path: Str) -> Size? {
  claim if result is some(size) { is_longest_match(size, @ignored, path.bytes) }
  claim if result is none {
    every prefix in @ignored { not ends_at_boundary(prefix.bytes, path.bytes) }
  }

  if @ignored.is_empty() { return none }
  for end in reverse 0..path.size + 1 {
    if is_boundary(path, end) and @sizes.has(end) and @ignored.has(path[..end]) { return end }
  }

  none
}

// Whether a known prefix keeps the path from being hidden by an ignored one of this size.
fn Ignores.protects(self, path: Str, size: Size) -> Bool {
  claim result == protects_spec(path.bytes, size, @known)

  @known.any(folder => ends_beyond(folder, path, size) and prefixes.has_two_folders(folder.bytes))
}

// Whether the path spells the folder anywhere that ends beyond its first `size` bytes.
fn ends_beyond(folder: Str, path: Str, size: Size) -> Bool {
  claim result == any start in 0..=path.size {
    path.bytes[start..].starts_with(folder.bytes) and start + folder.size > size
  }

  // Most paths have no known folder, and `contains` is the quicker way to see that.
  path.contains(folder)
    and path.bytes.find_last_bytes(folder.bytes) is some(start)
    and start + folder.size > size
}

fn is_boundary(path: Str, at: Int) -> Bool { at == path.size or path[at] == '/' }
