// The layout that both input files have: one record on each line, with spaces or tabs between its
// words.

pub data Record { line: Int, words: List<Text> } where words.size > 0

// Leaves out blank lines and comments. A comment starts at a word that begins with #, so that a
// name such as "twin#2" stays whole.
pub fn read(text: Str) -> List<Record> {
  var records = List<Record>()
  for index, line in text.trim_prefix("\u{feff}").lines() {
    var words = List<Text>()
    for word in line.words() {
      if word.starts_with("#") { break }
      words.push(word)
    }

    if words.size > 0 { records.push(Record { line: index + 1, words }) }
  }

  records
}
