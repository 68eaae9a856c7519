// What a file can be made of. An editor may start a new line at any of those from `lf` on.
table Token           | text: Str {
  word                | "a"
  space               | " "
  hash                | "#"
  lf                  | "\n"
  cr_lf               | "\r\n"
  cr                  | "\r"
  vertical_tab        | "\u{b}"
  form_feed           | "\u{c}"
  next_line           | "\u{85}"
  line_separator      | "\u{2028}"
  paragraph_separator | "\u{2029}"
}

// The words of each line that has any, as a person would see them.
fn lines_shown(tokens: [Token]) -> List<Text> {
  lines = tokens.split_where(token => token is not :word | :space | :hash)
  lines.filter_map(line => {
    content = line[..line.find(:hash) else line.size].map(token => token.text).join("")
    if content.is_blank() { none } else { content.words().list().join(" ") }
  })
}

test "a file is read as an editor shows it, or else it's refused for an odd line break" {
  for number in 0..Token.all.size.pow(4) {
    tokens = List.filled_by(4, at => Token.all[number / Token.all.size.pow(at) % Token.all.size])
    var seen = List<Text>()
    read_lines(tokens.map(token => token.text).join(""), line => {
      seen.push(line.words.join(" "))
    }) catch _ {
      expect tokens.any(token => token is not :word | :space | :hash | :lf | :cr_lf)
      continue
    }

    expect (tokens, seen) == (tokens, lines_shown(tokens))
  }
}
