// What parts the words of a log's line, and what a solver puts around them.

pub const separators = ascii_set(" \t,;:|()[]")
pub const decoration = ascii_set(" \t*#-=>!.")
pub const word_ends = ascii_set_where(byte => separators.has(byte) or byte == '=')

// What may come before a line's first word, or before an announcement.
pub const filler = ascii_set_where(byte => separators.has(byte) or decoration.has(byte))

// Returns the first word, and all that follows it.
pub fn cut_word(text: Str) -> (Str, Str) {
  word = text.trim_start_chars(word_ends)
  end = word.find_in(word_ends) else word.size
  (word[..end], word[end..])
}
