// Reads the prefixes in a file that --ignore-from names. Each has a line, with no quoting.
import system
import unicode
import ./prefixes

pub data WrongLine { number: Int }

pub fn parse(bytes: [u8]) -> List<Text> {
  // Bytes that aren't UTF-8 are escaped as in an argument, so only a comment can hold them.
  text = system.decode_file_name(bytes)
  var found = List<Text>()
  for index, line in text.lines() {
    typed = unicode.trim(line)
    if typed.is_empty() or typed.starts_with("#") { continue }
    found.push(prefixes.parse(typed) else fail WrongLine { number: index + 1 })
  }

  found
}

expect parse(each("", "\n \t\r\n", "#/a\n  # b=c")).is_empty()
expect parse("\u{feff}/a/\r\n\t/b c #d\u{a0}\u{b}\n/'e'\\") == ["/a", "/b c #d", "/'e'\\"]
expect parse("# a\n\n{each("a", "/", "'/a'", "/a=b", "/a\tb")}\nb") fails WrongLine { number: 3 }
expect parse(['#', 0xe9, '\n', '/', 0xe9]) fails WrongLine { number: 2 }
