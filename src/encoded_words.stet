// Writes out the encoded words (RFC 2047) in a field of references. `mime.decode_header_text` won't
// do for a whole field, since it alters identifiers that hold `=?` or bytes outside ASCII.
import codec
import extra/mime
import ./enclosures

// An item, a quote or a comment that's written plainly stays as it is, so no encoded word in one
// can end it early.
pub fn write_out(field: [u8]) -> List<u8> {
  ends = enclosures.find_ends(field)
  var plain = List<u8>(), at = 0
  while at < field.size {
    if read_word(field[at..]) is some(word) {
      plain.extend(word.text)
      at += word.size
      next = field[at..].trim_start()
      if read_word(next) is not none { at = field.size - next.size }  // Adjacent words are joined.
    } else {
      end = if field[at] is '<' | '(' | '"' { ends.get(at) else (at + 1) } else { at + 1 }
      plain.extend(field[at..end])
      at = end
    }
  }

  plain
}

// The parts of `=?charset?encoding?text?=`, and the size of the whole.
pub data Parts { charset: [u8], encoding: [u8], text: [u8], size: Int }

// Returns none unless `source` begins with that shape. The parts may hold anything but a `?`.
pub fn split_word(source: [u8]) -> Parts? {
  (charset, after_charset) = (try source.strip_prefix("=?")).cut('?')
  (encoding, after_encoding) = (try after_charset).cut('?')
  (text, after_text) = (try after_encoding).cut('?')
  rest = try (try after_text).strip_prefix("=")
  Parts { charset, encoding, text, size: source.size - rest.size }
}

// `size` is that of its encoded form.
data Word { text: List<u8>, size: Int }

// Unlike in From, the shape isn't enough. What can't be decoded is left as plain text, so that it
// can't hide a reference.
fn read_word(source: [u8]) -> Word? {
  parts = try split_word(source)
  if not parts.charset.all(is_charset_byte) { return none }
  bytes = try decode(parts.encoding, parts.text)
  Word { text: convert_charset(source[..parts.size], bytes), size: parts.size }
}

fn is_charset_byte(byte: u8) -> Bool {
  byte.is_letter() or byte.is_digit() or byte is '-' | '_' | '.' | ':' | '*'
}

fn decode(encoding: [u8], text: [u8]) -> List<u8>? {
  if encoding.equals_no_case_ascii("B") { return codec.from_base64_wrapped(text) }
  if not encoding.equals_no_case_ascii("Q") { return none }

  var decoder = mime.Decoder.new(:quoted_printable), bytes = List<u8>()
  decoder.push(text.replace("_", "=20"), edit bytes)
  decoder.end_lossy(edit bytes)
  bytes
}

// An identifier has to keep any bytes outside ASCII, as it does in its own mail's Message-ID. So
// this only affects charsets such as UTF-16 and ISO-2022-JP, where what looks like ASCII may not
// be.
fn convert_charset(word: [u8], take bytes: List<u8>) -> List<u8> {
  if not bytes.is_ascii() and not bytes.has(0) { return bytes }
  converted = mime.decode_header_text(word).into_bytes()
  is_unknown_charset = converted == word
  if is_unknown_charset { bytes } else { converted }
}
