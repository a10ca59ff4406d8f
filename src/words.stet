// Builds text a word at a time, so that claims can say which words a reader will find in it.

internal spec fn is_word(bytes: [u8]) -> Bool {
  bytes.size > 0 and every byte in bytes { byte > ' ' }
}

// Adds a space and then the word.
internal fn add_word(edit text: Text, word: Str) {
  proved require is_word(word)
  claim text.word_list() == (old text).word_list() + [word]

  text.push(' ')
  text.add(word)
}

// Starts a new line with the word.
internal fn add_heading(edit text: Text, word: Str) {
  proved require is_word(word)
  claim text.word_list() == (old text).word_list() + [word]

  if not text.is_empty() { text.push('\n') }
  text.add(word)
}

internal fn add_blank(edit text: Text, blank: Ascii) {
  proved require blank is ' ' | '\n'
  claim text.word_list() == (old text).word_list()

  text.push(blank)
}
