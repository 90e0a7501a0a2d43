import gzip
import zstd

// Returns a line for each path in each file, and then one for each gap.
fn found_in(bytes: [u8]) -> List<Text> {
  var findings = Findings.new([]), lines = List<Text>()
  findings.search("out", bytes)
  for path, by_file in findings.counts {
    for file, count in by_file { lines.push("{path} {count} {file}") }
  }

  lines + findings.gaps.map(gap => "{gap.file}: {gap.reason}")
}

// It repeats itself, so that compression hides it.
const leaky = "/opt/app/a.c /opt/app/a.c /opt/app/a.c /opt/app/a.c"

test "compressed files are unpacked, and nothing is counted twice" {
  expect found_in(gzip.compress(leaky)) == ["/opt/app/a.c 4 out"]
  expect found_in(zstd.compress(gzip.compress(leaky))) == ["/opt/app/a.c 4 out"]
  expect found_in(gzip.compress(leaky + " ") + gzip.compress(leaky)) == ["/opt/app/a.c 8 out"]
}

test "the name in a gzip header is searched" {
  packed = gzip.compress("")
  named = concat([packed[..3], [u8(8)], packed[4..10], "/opt/app/log\0", packed[10..]])
  expect found_in(named) == ["/opt/app/log 1 out"]
}

test "what comes before damage is still searched" {
  packed = gzip.compress(leaky)
  expect found_in(packed[..packed.size - 2])
    == ["/opt/app/a.c 4 out", "out: its compressed data can't be read to the end"]
}

test "a format with no decoder is a gap" {
  expect found_in("BZh91AY&SY") == ["out: bzip2 can't be unpacked"]
  expect found_in(concat([[u8(0xfd)], "7zXZ\0"])) == ["out: xz can't be unpacked"]
}

test "unpacking stops at the limit, and says so" {
  var packed = copy leaky.bytes
  for _ in 0..32 { packed = zstd.compress(packed) }
  expect found_in(packed) == ["/opt/app/a.c 4 out"]
  expect found_in(zstd.compress(packed)) == ["out: it's packed more than 32 levels deep"]
}
