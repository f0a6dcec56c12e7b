// Reads typed text as words. The town and the listener get the very same words, so nothing can be
// carried by capitals, punctuation or letters that only look like others.

pub const max_whisper_words = 4

pub type Word = Text where it.size > 0 and it.bytes.all(byte => byte is 'a'..='z')
pub type Whisper = List<Word> where 1 <= it.size <= max_whisper_words

// A word that the town knows. `source` is the listed word that gave it away, which may be itself.
pub data KnownWord { word: Word, source: Word }

pub table Mumble | reason: Str {
  not_letters    | "Use the letters A to Z, and spell out any number."
  wrong_length   | "A whisper is one to four words."
}

// An apostrophe is dropped, and any other punctuation separates words.
pub fn read_words(typed: Str) -> List<Word> fails Mumble {
  var letters = ""
  for char in typed.chars {
    match char {
      'a'..='z' | 'A'..='Z' => letters.push_char(char.lower_ascii())
      '\'' | '‘' | '’' => {}
      '0'..='9' => fail Mumble.not_letters
      '\t' | ' '..='~' | '“' | '”' | '–' | '—' | '…' => letters.push(' ')
      else => fail Mumble.not_letters
    }
  }

  letters.words().map(word => Word.of(word) else panic("only letters and spaces were kept"))
}

pub fn read_whisper(typed: Str) -> Whisper fails Mumble {
  Whisper.of(read_words(typed)) else fail Mumble.wrong_length
}

// Returns the listed word by which the town knows `word`. That's the word itself if it's listed,
// and otherwise the first in alphabetical order that gives it away.
pub fn find_source(list: Set<Word>, word: Word) -> Word? {
  claim (result is not none) == any listed in list { gives_away(listed, word) }
  claim if result is some(source) { is_source(list, source, word) }

  if list.has(word) { return word }
  list.filter(listed => is_heard_in(listed, word)).keys().min()
}

// A word of under four letters is heard only by itself, give or take an "s".
fn is_heard_in(listed: Str, word: Str) -> Bool {
  claim result == gives_away(listed, word)

  stem = if listed.size >= 5 { listed.trim_suffix("s") } else { listed }
  if stem.size >= 4 and word.contains(stem) { return true }
  word == listed or word.strip_suffix("s") == listed or listed.strip_suffix("s") == word
}

// Whether a town that has `listed` on its list knows `word` because of it.
pub spec fn gives_away(listed: [u8], word: [u8]) -> Bool {
  word == listed
    or word == listed + "s"
    or word + "s" == listed
    or listed.size >= 4 and word.contains(listed)
    or listed.size >= 5 and listed.ends_with("s") and word.contains(listed[..listed.size - 1])
}

pub spec fn is_source(list: Set<Word>, source: Word, word: Word) -> Bool {
  if list.has(word) { return source == word }
  list.has(source)
    and gives_away(source, word)
    and every listed in list { source <= listed or not gives_away(listed, word) }
}
