// A quick test for ordinary text. Most lines and names pass it, and then needn't be decoded to look
// for the unusual characters that they can't have.

const printable = ascii_set_where(byte => byte is ' '..='~')

pub fn is_printable(text: Str) -> Bool {
  claim if result {
    every char in utf8_chars(text) { 0x20 <= char < 0x7f }
  }

  if text.bytes.skip(0, printable) < text.size { return false }
  proof printable_bytes_are_printable_chars(text)
  true
}

proof fn printable_bytes_are_printable_chars(text: [u8]) {
  require every byte in text { 0x20 <= byte < 0x7f }
  claim every char in utf8_chars(text) { 0x20 <= char < 0x7f }

  if text.size > 0 { printable_bytes_are_printable_chars(text[1..]) }
}
