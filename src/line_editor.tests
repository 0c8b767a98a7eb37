// The gap is any byte at all, so Ctrl-W has to agree with a command on which ones end a word.
test "Ctrl-W erases just the last word, as a command's words are read" (has_gaps: [Bool; 6]) {
  for gap in 0..=255 {
    line = has_gaps.map(is_gap => if is_gap { u8(gap) } else { u8('w') })
    (kept, erased) = (line[..last_word_start(line)], line[last_word_start(line)..])
    words = line.words().list()
    if words.last() is some(last) {
      expect kept.words().list() == words[..words.size - 1] and erased.starts_with(last)
    } else {
      expect kept.is_empty()
    }
  }
}
