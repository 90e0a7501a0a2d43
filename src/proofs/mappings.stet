// Why it's enough to check the mappings as the compiler spells them.
part of mappings

spec fn is_compared_as(compiler: Compiler, typed: Mapping, compared: Mapping) -> Bool {
  compared.prefix.bytes == as_compared(compiler, typed.prefix.bytes)
    and compared.replacement.bytes == as_compared(compiler, typed.replacement.bytes)
}

proof fn disturbs_as_compared(
  compiler: Compiler,
  first: Mapping,
  second: Mapping,
  one: Mapping,
  other: Mapping,
  path: [u8],
) {
  require is_compared_as(compiler, first, one), is_compared_as(compiler, second, other)
  claim disturbs_for(compiler, first, second, path)
    == disturbs(one, other, as_compared(compiler, path))

  compilers.comparing_again_changes_nothing(compiler, path)
  if ends_at_boundary(one.prefix.bytes, as_compared(compiler, path)) {
    compilers.rest_has_no_extras(
      compiler,
      one.prefix.bytes,
      as_compared(compiler, path),
      first.replacement.bytes,
    )
  }
}

// What's found for the compared spellings holds for the typed ones.
proof fn answer_holds_as_typed(
  compiler: Compiler,
  first: Mapping,
  second: Mapping,
  one: Mapping,
  other: Mapping,
) {
  require is_compared_as(compiler, first, one), is_compared_as(compiler, second, other)
  claim if disturbed_path(one, other) is some(path) {
    disturbs_for(compiler, first, second, path.bytes)
  }

  claim if disturbed_path(one, other) is none {
    every path: List<u8> { not disturbs_for(compiler, first, second, path) }
  }

  if disturbed_path(one, other) is some(path) {
    compilers.comparing_again_changes_nothing(compiler, first.prefix.bytes)
    compilers.comparing_again_changes_nothing(compiler, first.replacement.bytes)
    compilers.comparing_again_changes_nothing(compiler, second.prefix.bytes)
    if ends_at_boundary(one.replacement.bytes, other.prefix.bytes) {
      compilers.rest_has_no_extras(
        compiler, one.replacement.bytes, other.prefix.bytes, one.prefix.bytes,
      )
    }

    prove as_compared(compiler, path.bytes) == path.bytes
    disturbs_as_compared(compiler, first, second, one, other, path.bytes)
  } else {
    prove every path: List<u8> { not disturbs_for(compiler, first, second, path) } by {
      disturbs_as_compared(compiler, first, second, one, other, path)
    }
  }
}

// A conflict in the paths as they're spelled is one for either compiler.
proof fn spelling_disturbs_too(compiler: Compiler, first: Mapping, second: Mapping, path: [u8]) {
  claim if disturbs(first, second, path) { disturbs_for(compiler, first, second, path) }

  if ends_at_boundary(first.prefix.bytes, path) {
    compilers.rest_is_compared_alone(compiler, first.prefix.bytes, path, first.replacement.bytes)
    compilers.comparing_again_changes_nothing(compiler, path)
    compilers.rest_has_no_extras(
      compiler,
      as_compared(compiler, first.prefix.bytes),
      as_compared(compiler, path),
      first.replacement.bytes,
    )
    if ends_at_boundary(second.prefix.bytes, path) {
      compilers.rest_is_compared_alone(compiler, second.prefix.bytes, path, [])
    } else if disturbs(first, second, path) {
      compilers.rest_is_compared_alone(compiler, second.prefix.bytes, rewritten(first, path), [])
    }
  }
}
