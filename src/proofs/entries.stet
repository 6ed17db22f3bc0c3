// Lemmas for the proof that an entry's line reads back.
part of entries

proof fn five_fields(a: [u8], b: [u8], c: [u8], d: [u8], e: [u8]) {
  require not (a.has('\t') or b.has('\t') or c.has('\t') or d.has('\t') or e.has('\t'))
  claim (a + ['\t'] + b + ['\t'] + c + ['\t'] + d + ['\t'] + e).parts('\t') == [a, b, c, d, e]
}

// Whether the word doesn't stop partway through a \xNN.
spec fn ends_whole(word: [u8]) -> Bool {
  every at in max(word.size - 3, 0)..word.size { word[at] != '\\' }
}

proof fn plain_bytes_read_back(word: [u8], plain: [u8]) {
  require ends_whole(word), not plain.has('\\')
  claim unescaped(word + plain) == unescaped(word) + plain and ends_whole(word + plain)

  if plain.size > 0 { plain_bytes_read_back(word, plain[..plain.size - 1]) }
}
