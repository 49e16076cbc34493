// Splits a mail's header into fields, however its lines are broken. Of a field that's repeated, the
// first counts, and one that's missing is empty.
import extra/mime

const max_text_size = 256
const byte_order_mark = "\u{feff}"
const blank = ascii_set(" \t")

pub type Header { parsed: mime.Headers }

pub fn parse(bytes: [u8]) -> Header { Header { parsed: mime.Headers.parse(mend_lines(bytes)) } }

// The field's bytes as they were sent. An identifier needs those, since a reply needn't share its
// parent's charset.
pub fn Header.raw(self, name: Str) -> List<u8> {
  all = @parsed.fields()
  field = all.first_where(it => it.name.equals_no_case_ascii(name)) else return []
  field.unfolded_value()
}

// The field converted from the body's charset, with its encoded words as they were sent.
pub fn Header.undecoded(self, name: Str) -> Text { (@parsed.get(name) else []).utf8_lossy() }

// The field decoded and cut short, to be shown. An encoded word can hold a line break or a
// terminal's escape code, so those become spaces.
pub fn Header.printable(self, name: Str) -> Text {
  decoded = @parsed.get_text(name) else return ""
  var text = Text()
  for char in decoded.first_bytes(max_text_size).chars {
    text.push_char(if char.is_unsafe_to_print() { ' ' } else { char })
  }

  text
}

// A line that doesn't begin a field continues the one before it, if there is one. Without an
// indent, the library may take it for the start of a body, and read no more fields. And it may take
// a field with an odd name for part of the one before, so that's given a plain name.
fn mend_lines(header: [u8]) -> List<u8> {
  var mended = List<u8>()
  for line in (header.strip_prefix(byte_order_mark) else header).split('\n') {
    if field_name(line) is some(name) {
      if not name.all(is_plain_name_byte) { mended.extend("X-Odd-Name: ") }
    } else {
      if mended.is_empty() or line.trim().is_empty() { continue }
      if line[0] is not ' ' | '\t' { mended.push(' ') }
    }

    mended.extend(line)
    mended.push('\n')
  }

  mended
}

// Returns none if the line doesn't begin a field, as `<a:1@example.com>` doesn't.
fn field_name(line: [u8]) -> [u8]? {
  name = line[..try line.find(':')].trim_chars(blank)
  if name.is_empty() or blank.has(line[0]) or name.has('<') or name.has('>') { none } else { name }
}

fn is_plain_name_byte(byte: u8) -> Bool { byte.is_letter() or byte.is_digit() or byte == '-' }
