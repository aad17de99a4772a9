// What the other proofs need to know of UTF-8.

pub proof fn character_at(text: [u8], at: Int) {
  require 0 <= at < text.size, is_utf8(text[at..])

  next = at + utf8_width(text[at])
  claim utf8_whole(text, at), next <= text.size, is_utf8(text[next..])
  claim every inside in at + 1..next { 128 <= text[inside] < 192 }
  claim utf8_chars(text[at..next]) == [utf8_point(text, at)]
  claim utf8_chars(text[at..]) == [utf8_point(text, at)] + utf8_chars(text[next..])
}
