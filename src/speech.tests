expect read_words("  PIGEONS,\tpigeons!! ") == ["pigeons", "pigeons"]
expect read_words("“Mus'tard”") == ["mustard"]
expect read_words("granny’s ice-house") == ["grannys", "ice", "house"]
expect read_words(":-)").is_empty()

test "a word can't be disguised with digits, look-alikes or invisible characters" {
  typed = each("must4rd", "must\u{430}rd", "mus\u{200b}tard", "mustard\u{1b}[2J", "mus\rtard")
  expect read_words(typed) fails :not_letters
}

expect read_whisper("one two three four").size == 4
expect read_whisper("one two three four-five") fails :wrong_length
expect read_whisper("...") fails :wrong_length

test "words read the same once they've been passed on" (typed: Text) {
  words = read_words(typed) catch _ { return }
  expect read_words(words.join(" ")) == words
  expect read_words(typed.upper_ascii()) == words
}

test "of the first 256 characters, only letters, spaces and ASCII punctuation are accepted" {
  for code in 0..256 {
    char = Char(u8(code))
    typed = "a{char}b"
    match char {
      'a'..='z' | 'A'..='Z' => expect read_words(typed) == [typed.lower_ascii()]
      '\'' => expect read_words(typed) == ["ab"]
      '\t' | ' '..='/' | ':'..='@' | '['..='`' | '{'..='~' => expect read_words(typed) == ["a", "b"]
      else => expect read_words(typed) fails :not_letters
    }
  }
}
