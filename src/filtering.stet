// Which groups a filter lets through.
import extra/fuzzy
import ./listing { Entry }

// Returns the indexes of the entries that match what was typed. Those whose prefix matches loosely
// come first, best first, and then those with a path that holds the exact text. A loose match
// against every path would let nearly any large group through.
pub fn matching(all: [Entry], typed: Str) -> List<Size> {
  var found =
    Set.of(fuzzy.query(typed).best_match_indexes(all.map(entry => entry.prefix), all.size))
  for index, entry in all {
    if entry.paths.any(path => path.contains(typed)) { found.add(index) }
  }

  found.keys()
}
