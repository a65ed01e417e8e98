// The layout that both input files have: one record on each line, with spaces or tabs between its
// words.

// Some editors begin a file with this, so if files were joined it may begin any line.
const byte_order_mark = "\u{feff}"

// If the line ends with a comment, `comment_start` is the comment's first word, with its #.
pub data Record { line: Int, words: List<Text>, comment_start: Text? } where words.size > 0

// Leaves out blank lines and comments. A comment starts at a word that begins with #, so that a
// name such as "twin#2" stays whole.
pub fn read(text: Str) -> List<Record> {
  var records = List<Record>()
  with_line_feeds = text.replace("\r\n", "\n").replace("\r", "\n")
  for index, line in with_line_feeds.lines() {
    var words = List<Text>(), comment_start: Text? = none
    for word in line.trim_prefix(byte_order_mark).words() {
      if word.starts_with("#") {
        comment_start = word
        break
      }

      words.push(word)
    }

    if words.size > 0 {
      records.push(Record { line: index + 1, words, comment_start })
    }
  }

  records
}
