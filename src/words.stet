// Builds text a word at a time, so that claims can say which words a reader will find in it.

internal spec fn is_word(bytes: [u8]) -> Bool {
  bytes.size > 0 and every byte in bytes { byte > ' ' }
}

// Adds a space and then the word.
internal fn add_word(edit text: Text, word: Str) {
  proved require is_word(word)
  claim text.word_list() == (old text).word_list() + [word]

  proof words_of_join(text, ' ', word)
  proof one_word(word)
  text.push(' ')
  text.add(word)
}

// Starts a new line with the word.
internal fn add_heading(edit text: Text, word: Str) {
  proved require is_word(word)
  claim text.word_list() == (old text).word_list() + [word]

  proof words_of_join(text, '\n', word)
  proof one_word(word)
  if not text.is_empty() { text.push('\n') }
  text.add(word)
}

internal fn add_blank(edit text: Text, blank: Ascii) {
  proved require blank is ' ' | '\n'
  claim text.word_list() == (old text).word_list()

  proof words_of_join(text, blank, [])
  text.push(blank)
}

proof fn one_word(word: [u8]) {
  require is_word(word)
  claim word.word_list() == [word]
}

proof fn words_of_join(first: [u8], blank: u8, second: [u8]) {
  require blank is ' ' | '\n'
  decreases first.size
  claim (first + [blank] + second).word_list() == first.word_list() + second.word_list()

  joined = first + [blank] + second
  start = first.word_start(0)
  if start == first.size {
    later = second.word_start(0)
    prove joined.word_start(0) == first.size + 1 + later
    if later < second.size {
      prove joined.word_end(first.size + later + 2) == first.size + 1 + second.word_end(later + 1)
    }
  } else {
    end = first.word_end(start + 1)
    prove joined.word_start(0) == start and joined.word_end(start + 1) == end
    prove joined[end..] == first[end..] + [blank] + second
    words_of_join(first[end..], blank, second)
  }
}
