// Why the suffix of a converted key is still there when `split` looks at its characters.
part of words

spec fn ends_alike(key: [u8], chars: [Char], count: Int) -> Bool {
  count <= key.size and count <= chars.size and every at in chars.size - count..chars.size {
    Int(chars[at]) == key[at - chars.size + key.size]
  }
}

proof fn suffix_survives(key: Str, chars: [Char]) {
  require chars.map(char => Int(u32(char))) == utf8_chars(key.bytes.replace("%", " percent "))
  claim if has_minor_suffix(key) {
    ends_alike(key, chars, if key.ends_with("Minor") { 5 } else { 6 })
  }

  if not has_minor_suffix(key) { return }
  start = key.size - if key.ends_with("Minor") { 5 } else { 6 }
  stem = key.bytes[..start]
  suffix = key.bytes[start..]
  replace_keeps_suffix(stem, suffix, " percent ")
  ascii_chars(suffix)
}

proof fn replace_keeps_suffix(stem: [u8], suffix: [u8], word: [u8]) {
  require not suffix.has('%')
  decreases stem.size
  claim (stem + suffix).replace("%", word) == stem.replace("%", word) + suffix

  if stem.find_bytes("%") is some(at) {
    replace_keeps_suffix(stem[at + 1..], suffix, word)
    prove (stem + suffix)[at + 1..] == stem[at + 1..] + suffix
  }
}

proof fn ascii_chars(text: [u8]) {
  require every byte in text { byte < 128 }
  claim utf8_chars(text) == text.map(byte => Int(byte))

  if text.size > 0 { ascii_chars(text[1..]) }
}
