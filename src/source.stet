// What the two file formats share: lines of words, with comments that start at `#`.

pub data Line { number: Int, words: List<Str> }

// Something wrong in a file. It has no line if the fault is in the file as a whole.
pub data FileError { line: Int?, message: Text }

pub fn FileError.located(self, file: Str) -> Text {
  if @line is some(line) { "{file}:{line}: {@message}" } else { "{file}: {@message}" }
}

// The failure for a file that can't be used. It holds all the errors that were found.
pub data Rejected { errors: List<FileError> }

// The failure for one line, whose number the caller knows.
pub data BadLine { message: Text }

// Passes each line that has any words to `handle`. If some lines are bad, it still tries the rest.
pub fn read_lines(text: Str, handle: fn(Line) fails BadLine) fails Rejected {
  var errors = List<FileError>()
  for index, line in text.trim_prefix("\u{feff}").lines() {
    number = index + 1
    if line.trim().char_list().any(is_odd_line_break) {
      message = "the line has a line break that isn't LF or CR LF"
      errors.push(FileError { line: number, message })
      continue
    }

    (content, _) = line.cut('#')
    words = content.words().list()
    if words.is_empty() { continue }

    if words.any(word => word.char_list().any(char => char.is_unsafe_to_print())) {
      errors.push(FileError { line: number, message: "the line has a control character" })
      continue
    }

    handle(Line { number, words }) catch bad {
      errors.push(FileError { line: number, message: bad.message })
    }
  }

  if not errors.is_empty() { fail Rejected { errors } }
}

// Some editors start a new line at these, and others don't, so a comment could hide what follows.
fn is_odd_line_break(char: Char) -> Bool {
  char is '\r' | '\u{b}' | '\u{c}' | '\u{85}' | '\u{2028}' | '\u{2029}'
}

// A name can't have `=` in it, since that would read as a setting of points.
pub fn name(word: Str) -> Text fails BadLine {
  if word.has('=') { fail BadLine { message: "the name {word} can't contain =" } }
  word
}

test "comments, blank lines and a byte-order mark are skipped" {
  var seen = List<Text>()
  read_lines("\u{feff}a  b # c\r\n\n# d\n\te", line => {
    seen.push("{line.number}:{line.words.join(",")}")
  })

  expect seen == ["1:a,b", "4:e"]
}

test "every bad line is reported" {
  expect read_lines("a=b\nok\nx\u{1b}", line => { _ = name(line.words[0]) }) fails Rejected {
    errors: [
      FileError { line: 1, message: "the name a=b can't contain =" },
      FileError { line: 3, message: "the line has a control character" },
    ],
  }
}

test "a control character is refused in any word, and the lines after it are still read" {
  expect read_lines("ok x\u{1b}\na=b", line => { _ = name(line.words[0]) }) fails Rejected {
    errors: [
      FileError { line: 1, message: "the line has a control character" },
      FileError { line: 2, message: "the name a=b can't contain =" },
    ],
  }
}
