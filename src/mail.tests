import codec
import random

fn mail_with(fields: [u8]) -> Mail {
  parse(concat(["Message-ID: <me@x>\n", fields, "\n\n"])) else panic("it has an identifier")
}

fn references_in(fields: Str) -> List<MessageId> { mail_with(fields).references.parent_chain }

fn places_joined_by(fields: Str) -> List<MessageId> {
  mail_with(fields).references.places_with("me@x")
}

fn draw(edit rng: random.Rng, choices: [Str]) -> Text { choices[rng.below(choices.size)] }

fn draw_several(edit rng: random.Rng, pieces: [Str]) -> Text {
  List.filled_by(rng.below(8), _ => draw(edit rng, pieces)).join("")
}

fn subject_of(value: Str) -> Text? {
  parse("Message-ID: <me@x>\nSubject: {value}\n\n")?.summary.subject
}

test "a real header is read, with its folded lines and encoded words" {
  header = [
    "From ann@acme.example Thu Jan  7 09:00:00 2027",
    "Received: from a by b;",
    "\tThu, 7 Jan 2027 09:00:01 +0000",
    "DATE: Thu, 7 Jan 2027 09:00:00 +0000",
    "From: Ann <ann@acme.example>",
    "Subject: Re: =?utf-8?Q?caf=C3=A9?= order",
    "message-id: <c@acme.example> (added by the relay)",
    "References: <a@acme.example>",
    " <b@shop.example>",
    "In-Reply-To: <b@shop.example>",
    "\r\n",
  ].join("\r\n")
  expect parse(header) == Mail {
    id: "c@acme.example",
    references: References { parent_chain: ["a@acme.example", "b@shop.example"] },
    summary: Summary {
      date: "Thu, 7 Jan 2027 09:00:00 +0000",
      from: "Ann <ann@acme.example>",
      subject: "Re: café order",
    },
    customers: ["ann@acme.example", "@acme.example"],
  }
}

test "a line that was wrapped without an indent doesn't end the header" {
  expect references_in("Subject: 40\nchairs\nReferences: <a@x>\nTo: ann@x,\nbo@x") == ["a@x"]
  expect references_in("References: <a@x>\n<b:1@x>\n<c@x>") == ["a@x", "b:1@x", "c@x"]
  expect subject_of("40\nchairs") == "40 chairs"
}

test "a byte order mark, or a space before the colon, doesn't hide a field" {
  expect parse(each("\u{feff}Message-ID: <a@x>\n\n", "Message-ID : <a@x>\n\n"))?.id == "a@x"
}

// Makes a few lines, of the characters that decide whether a line is a field.
fn draw_noise(edit rng: random.Rng) -> Text {
  pieces = ["a", "a", ":", " ", "\t", "\r", "\n", "\n", "<", ">", "é", "From "]
  List.filled_by(rng.below(12), _ => pieces[rng.below(pieces.size)]).join("")
}

test "a field that's well formed is read, whatever else is in the header" (seed: u64) {
  var rng = random.new(seed)
  var fields = ["Message-ID: <me@x>", "References: <a@x>", "In-Reply-To: <b@x>", "Subject: Hi"]
  rng.shuffle(edit fields)
  var header = "{draw_noise(edit rng)}\n"
  for field in fields { header.add("{field}\nX-Noise: {draw_noise(edit rng)}\n") }

  mail = parse("{header}\n") else panic("it has an identifier")
  expect (mail.id, mail.references.parent_chain, mail.summary.subject)
    == ("me@x", ["a@x", "b@x"], "Hi")
}

test "an unrelated field changes nothing, whatever its name and wherever it stands" (
  bytes: List<u8>,
) {
  odd = bytes.filter(byte => byte is not '<' | '>' | ':' | '\n')
  name = concat([each("X-", "a=", "--", "é", "From x", "References x"), odd])
  var fields = [
    "Message-ID: me@x",
    "References: <a@x>;",
    "In-Reply-To: <b@x>",
    "From: jo@x",
    "Subject: Hi;",
  ].map(field => concat([field, "\n"]))
  expected = parse(concat(fields.map(it => it[..])))
  expect expected?.references.parent_chain == ["a@x", "b@x"]

  fields.insert(each(0..=5), concat([name, ": <bo@x>\n <cy@x>\n<di@x>\n"]))
  expect parse(concat(fields.map(it => it[..]))) == expected
}

test "a mail needs an identifier" {
  expect parse("Subject: hello\n\n") is none
  expect parse("Message-ID: {each("", "<>", "null", "<a@x", "<{"a".repeat(513)}>")}\n\n") is none
  expect parse("Message-ID: <{"a".repeat(512)}>\n\n") is not none
  expect parse("Message-ID: a@x{each("", " (added by the relay)")}\n\n")?.id == "a@x"
}

test "a Message-ID is read from a quote only if that's all there is" {
  field = each(`"<a@x>"`, `"<a@x>" (added)`, `"Bo <bo@x>" <a@x>`)
  expect parse("Message-ID: {field}\n\n")?.id == "a@x"
}

test "an address in a comment that was cut short isn't a Message-ID" {
  expect parse("Message-ID: c@x (added by <pm@relay>\n\n") is none
}

test "identifiers that differ in case, or in bytes that aren't UTF-8, stay different" {
  expect references_in("References: <A@x> <a@x>") == ["A@x", "a@x"]
  expect parse(concat(["Message-ID: <", [0xe9], "@x>\n\n"]))?.id == "%E9@x"
  expect parse(concat(["Message-ID: <", [0xe8], "@x>\n\n"]))?.id == "%E8@x"
}

test "a reply finds its parent when their bodies have different charsets" {
  id = concat(["<", [0xe9], "@x>\nContent-Type: text/plain; charset="])
  parent = parse(concat(["Message-ID: ", id, "iso-8859-1\n\n"]))
  reply = parse(concat(["Message-ID: <me@x>\nReferences: ", id, "utf-8\n\n"]))
  expect parent?.id == "%E9@x"
  expect reply?.references.parent_chain == ["%E9@x"]
}

test "identifiers that differ inside parentheses stay different" {
  id = each("a(1)@x", "a(2)@x", "a(@x")
  expect parse("Message-ID: <{id}>\n\n")?.id == id
}

// Any bytes that can stand between the brackets, and a few that mean something outside them.
fn bracketed_id_from(bytes: [u8]) -> List<u8> {
  inside = bytes.first_items(100).filter(byte => byte > ' ' and byte is not '<' | '>' | 0x7f)
  concat(["<", each("", "(", "\"", "\\"), inside, "@x>"])
}

test "an identifier keeps every byte, whatever field it's in and whatever the charset" (
  bytes: List<u8>,
) {
  sent = bracketed_id_from(bytes)
  end = "\nContent-Type: text/plain; charset={each("utf-8", "iso-8859-1", "koi8-r")}\n\n"
  id = parse(concat(["Message-ID: ", sent, end]))?.id else panic("it has an identifier")
  escaped =
    sent.map(byte => if byte < 0x80 { "{Char(byte)}" } else { "%{byte.hex(2).upper_ascii()}" })
  expect "<{id}>" == escaped.join("")
  expect message_id.parse_word("<{id}>") == id

  for field in ["References", "In-Reply-To"] {
    expect parse(concat(["Message-ID: <me>\n{field}: ", sent, end]))?.references.parent_chain
      == [id]
  }
}

// Makes part of an identifier, in which every angle bracket is matched.
fn draw_nested(edit rng: random.Rng, depth: Int) -> Text {
  nested = if depth > 0 { "<{draw_nested(edit rng, depth - 1)}>" } else { "" }
  draw_several(edit rng, ["1", "a@x", " ", "(", ")", `"`, `\`, nested, nested])
}

test "an identifier keeps all that's within its outer brackets, in any field" (seed: u64) {
  var rng = random.new(seed)
  nested = draw_nested(edit rng, 2)
  inside = each("1{nested}", "{nested}1", "<{nested}><>")
  written = inside.replace(" ", "").replace("<", "%3C").replace(">", "%3E")
  id = MessageId.of(written)
  sent = each("<{inside}>", "<< <{inside}>> >")
  expect parse("Message-ID: {each("{sent}2>", "> {sent}", "{sent} \">\"")}\n\n") is none

  field = each("{sent} (->)", "<cut {sent} <cut")
  expect parse("Message-ID: {field}\n\n")?.id == id
  for name in ["References", "In-Reply-To"] {
    expect references_in("{name}: {field}").join(" ") == (id else "")
  }
}

test "a Message-ID without brackets keeps all but the comments around it" (seed: u64) {
  var rng = random.new(seed)
  pieces = ["a", ".", "(1)", "((2))", `"(3)"`]
  id = "{draw_several(edit rng, pieces)}@{draw_several(edit rng, pieces)}"
  comment = draw_comment(edit rng)
  field = each("{id}", "{comment} {id} {comment}", "{id}(added by the relay)")
  expect parse("Message-ID: {field}\n\n")?.id == id
}

test "staff can name a message as its header does, or as the broker shows it" {
  expect message_id.parse_word(each("<é@x>", "<%C3%A9@x>")) == parse("Message-ID: <é@x>\n\n")?.id
  expect message_id.parse_word(each("a@x", "<a@x", "<>", "<a><b>")) is none
}

test "In-Reply-To names the parent" {
  expect references_in("In-Reply-To: <a@x>") == ["a@x"]
  expect references_in("References: <a@x>\nIn-Reply-To: <b@x>") == ["a@x", "b@x"]
  expect references_in("References: <b@x> <a@x>\nIn-Reply-To: <b@x>") == ["b@x", "a@x", "b@x"]
  expect references_in("In-Reply-To: <a@x>; from Bo <bo@shop.example>") == ["a@x"]
  expect references_in("References: <a@x>\nIn-Reply-To: From Bo <bo@x> <a@x>") == ["a@x"]
}

test "the address of the parent's sender isn't a reference" {
  expect references_in(`In-Reply-To: Message from Bo <bo@x> of "Mon, 4 Jan" <a@x>`) == ["a@x"]
  expect references_in("In-Reply-To: <>; from Bo <bo@x>").is_empty()
}

test "however In-Reply-To is worded, it gives the parent or nothing, and never the sender" {
  (id, usable) = each(("a@x", true), ("from@x", true), ("", false), ("a".repeat(513), false))
  sender = each("<bo@x>", "Bo <bo@x>", `"Fromm, Bo" <bo@x>`, `"Bo <bo@x>"`, "bo@x (Bo <bo@x>)")
  date = `"Mon, 4 Jan 2027 09:00:00 +0000"`
  wording = each(
    "<{id}>; from {sender} on {date}",
    "<{id}> from {sender} at {date}",
    "<{id}> ({sender}'s message of {date})",
    "Your message <{id}> from {sender}",
    "Message from {sender} of {date} <{id}>",
    "{sender}'s message of {date} <{id}>",
  )
  header = "Message-ID: <me@x>\n{each("", "References: <{id}>\n")}In-Reply-To: {wording}\n"
  mail = parse(header) else panic("it has an identifier")
  expect mail.references.parent_chain.join(" ") == if usable { id } else { "" }
  expect mail.references.other_chains.is_empty()
}

test "a wording that's only like an old one gives nothing" {
  wording = each(
    "<a@x> fromage <bo@x>",
    `<a@x> "from" <bo@x>`,
    "Bo <bo@x> from Sales <a@x>",
    "Your message from Monday <a@x> to <bo@x>",
    "<a@x>'s sender <bo@x>",
  )
  expect places_joined_by("In-Reply-To: {wording}") == ["me@x"]
}

test "an address that has only itself for a name isn't a parent" {
  wording = each("<a@x> bo@x <bo@x>", "bo@x <bo@x> <a@x>")
  expect places_joined_by("In-Reply-To: {wording}") == ["a@x", "me@x"]
}

test "references that are empty, unusable or to the mail itself are skipped" {
  expect references_in("References: junk <> <a@x> <{"b".repeat(513)}> <me@x>") == ["a@x"]
  expect references_in("In-Reply-To: <me@x>").is_empty()
}

test "of more than 100 references, the first and the last 99 are kept" {
  count = each(100, 101, 500)
  references = references_in("References: {List.filled_by(count, i => "<{i}>").join(" ")}")
  expect references.size == 100
  expect references[0] == "0" and references[1] == "{count - 99}"
  expect references[99] == "{count - 1}"
}

test "a reply to many messages keeps 100 besides the first" {
  listed = List.filled_by(each(101, 102), i => "<{i}>").join(each(" ", ", "))
  mail = parse("Message-ID: <me@x>\nIn-Reply-To: {listed}\n") else panic("it has an identifier")
  expect mail.references.parent_chain == ["0"]
  expect mail.references.other_chains.map(chain => chain.join(" "))
    == List.filled_by(100, i => "{i + 1}")
}

// The parent's chain is last.
fn chains_of(in_reply_to: Str, references: Str) -> Text {
  mail = mail_with("In-Reply-To: {in_reply_to}\nReferences: {references}")
  (mail.references.other_chains + [mail.references.parent_chain])
    .map(chain => chain.join(" "))
    .join(", ")
}

test "only an In-Reply-To that lists several messages ends a chain" {
  expect chains_of(each("<a> <b>", "<b>, <a>", "<a>; <b>"), "<a> <b>") == "a, b"
  expect chains_of(each("<a> <a>", "<a> <me@x>", "<a> <>", "<a> from <bo@x>"), "<a> <b>") == "a b a"
}

test "only a plain list in In-Reply-To joins more than the parent" {
  expect chains_of(each("<a> <b>", "<a>, <b>"), "") == "b, a"
  expect chains_of(", <a> <b>", "") == "a, b"
  expect chains_of(each("<a>; <b>", "<a>,, <b>", "<a> from <b>"), "") == "a"
}

test "a list in In-Reply-To that begins with the mail itself, or an empty item, gives no parent" {
  expect chains_of(each("<me@x> <a>", "<> <a>"), "") == "a, "
}

test "a parent that References leaves out ends its last chain" {
  expect chains_of("<b2> <a2>", "<a1> <a2> <b1>") == "a1 a2, b1 b2"
}

test "chains stay separate when the end of one is dropped" {
  long = "a".repeat(513)
  expect chains_of("<{long}> <b2>", "<a1> <{long}> <b1> <b2>") == "a1, b1 b2"
  expect chains_of("<a2> <b2>", "<a1> and <a2> <b1> <b2>") == "a1, a2, b1 b2"

  latest = List.filled_by(99, i => "{i}")
  expect chains_of("<a2> <98>", "<a1> <a2> <{latest.join("> <")}>") == "a1, a2, {latest.join(" ")}"
}

test "a subject is cut short, and can't hold a line break or an escape code" {
  expect subject_of("=?utf-8?Q?a=0D=0Ab=1B[2J?=") == "a  b [2J"
  expect subject_of("a{"é".repeat(200)}") == "a{"é".repeat(127)}"
}

test "any bytes can be in a field" (value: List<u8>) {
  header = concat(["Message-ID: <me@x>\nSubject: ", value, "\nReferences: ", value, "\n\n"])
  mail = parse(header) else panic("it has an identifier")
  expect not mail.references.parent_chain.has("me@x")
  expect mail.summary.subject.chars.all(char => not char.is_unsafe_to_print())
}

// ## Addresses among references

// What a quote or a comment may hold, all of which would mean something outside it.
const decoys: List<Str> = ["<bo@x>", "<", ">", "@", " from ", "'s message ", `\"`, `\)`, `\\`]

fn draw_comment(edit rng: random.Rng) -> Text {
  "({draw_several(edit rng, decoys + [`"`, `\(`, "(<bo@x>)"])})"
}

fn draw_word(edit rng: random.Rng) -> Text {
  quote = "\"{draw_several(edit rng, decoys + ["(", ")"])}\""
  draw(edit rng, [quote, quote, "by", "Bo", "3rd", "wrote:", "Ольга", "山田"])
}

// Makes what can stand between two items without being a word.
fn draw_gap(edit rng: random.Rng) -> Text {
  draw_several(edit rng, [
    " ",
    "\n\t",
    ",",
    ";",
    " 12 ",
    " bo@x ",
    "\u{a0}",
    draw_comment(edit rng),
  ])
}

// Makes a field of the items `<0@x>`, `<1@x>` and so on, with a word before those that say so.
fn draw_field(edit rng: random.Rng, follows_word: [Bool]) -> Text {
  var field = ""
  for i, has_word in follows_word {
    if has_word { field.add("{draw_gap(edit rng)}{draw_word(edit rng)}") }
    field.add("{draw_gap(edit rng)}<{i}@x>")
  }

  field + draw(edit rng, [draw_gap(edit rng), draw_word(edit rng)])
}

fn draw_flags(edit rng: random.Rng) -> List<Bool> {
  List.filled_by(rng.below(5), _ => rng.below(3) == 0)
}

test "References gives its first item and those after no word, whatever quotes and comments hold" (
  seed: u64,
) {
  var rng = random.new(seed), expected = List<Text>()
  follows_word = draw_flags(edit rng)
  for i, has_word in follows_word {
    if i == 0 or not has_word { expected.push("{i}@x") }
  }

  expect references_in("References: {draw_field(edit rng, follows_word)}").join(" ")
    == expected.join(" ")
}

test "an In-Reply-To in an unknown wording gives its item only if it has just one" (seed: u64) {
  var rng = random.new(seed)
  var follows_word = draw_flags(edit rng) + [true]
  rng.shuffle(edit follows_word)
  expect places_joined_by("In-Reply-To: {draw_field(edit rng, follows_word)}").join(" ")
    == if follows_word.size == 1 { "0@x me@x" } else { "me@x" }
}

test "the three old wordings give the parent alone, whatever else they say" (seed: u64) {
  var rng = random.new(seed)
  rest = draw_several(edit rng, [draw_word(edit rng), draw_gap(edit rng), " from ", " message "])
  wording = each(
    "{each("", "Your message ")}<a@x>{each("", ";", " ;")} from {rest} <bo@x> {rest}",
    "Message from {rest} <bo@x> {rest} <a@x>",
    "{rest} <bo@x>'s message {rest} <a@x>",
  )
  expect places_joined_by("In-Reply-To: {draw_comment(edit rng)}{wording}") == ["a@x", "me@x"]
  expect places_joined_by("In-Reply-To: {wording} <third@x>") == ["me@x"]
}

test "marks that are never closed hide no reference, and reveal nothing in a comment" (seed: u64) {
  var rng = random.new(seed), field = each("", `" `)
  for i in 0..3 {
    field.add("{draw_several(edit rng, ["(", " ", "<", "<cut ", "(<bo@x>)", `(\)<bo@x>)`])}<{i}@x>")
  }

  expect references_in("References: {field}") == ["0@x", "1@x", "2@x"]
  expect places_joined_by("In-Reply-To: {field.trim_prefix(`"`)}") == ["0@x", "1@x", "2@x", "me@x"]
}

// ## Encoded words

// Writes the bytes as encoded words, which are cut anywhere and written in any legal way.
fn draw_encoding(edit rng: random.Rng, bytes: [u8]) -> Text {
  var encoded = ""
  for piece in bytes.chunks(1 + rng.below(20)) {
    charset = draw(edit rng, ["utf-8", "US-ASCII", "iso-8859-1", "utf-8*en", "x-unknown"])
    if rng.below(2) == 0 {
      encoded.add("=?{charset}?{draw(edit rng, ["B", "b"])}?{codec.base64(piece)}")
    } else {
      encoded.add("=?{charset}?{draw(edit rng, ["Q", "q"])}?")
      for byte in piece {
        if byte is not ' '..='~' or byte is '=' | '?' | '_' or rng.below(2) == 0 {
          encoded.add("={byte.hex(2).upper_ascii()}")
        } else {
          encoded.push(if byte == ' ' { '_' } else { byte })
        }
      }
    }

    encoded.add("?={draw(edit rng, ["", " ", "\n\t"])}")
  }

  encoded
}

test "a reply is read the same whether or not its references are encoded" (
  seed: u64,
  bytes: List<u8>,
) {
  var rng = random.new(seed)
  name = each("References", "In-Reply-To")
  before = draw_field(edit rng, draw_flags(edit rng))
  middle = concat([
    draw_field(edit rng, draw_flags(edit rng)).replace("\n", ""),
    draw(edit rng, ["", "<=?utf-8?Q?a?=@x>"]),
    bracketed_id_from(bytes),
  ])
  encoded = draw_encoding(edit rng, middle)
  for (start, end) in [("", ""), (before[..], " <last@x>")] {
    expect mail_with("{name}: {start}{encoded}{end}")
      == mail_with(concat(["{name}: {start}", middle, end]))
  }
}

test "an encoded word can't end the item, the quote or the comment that it's in" (seed: u64) {
  var rng = random.new(seed)
  encoded = draw_encoding(edit rng, draw_several(edit rng, [")", `"`, "<bo@x>", "(", `\`]))
  legal = encoded.replace("(", "=28").replace(")", "=29").replace(`"`, "=22").replace(`\`, "=5C")
  expect references_in("References: {each("({legal})", "\"{legal}\"")} <a@x>") == ["a@x"]

  id = legal.replace("<", "=3C").replace(">", "=3E").words().first() else "a"
  expect references_in("References: <{id}>").join(" ") == id
}

test "an encoded word may be in a charset that doesn't extend ASCII" {
  field = each(
    "=?utf-16be?B?ADwAYQBAAHgAPg==?=",
    "=?utf-7?Q?+ADw-a@x+AD4-?=",
    "<a@x> =?iso-2022-jp?B?GyRCQDZFRBsoQg==?= <bo@x>",
  )
  expect references_in("References: {field}") == ["a@x"]
}

test "square brackets don't keep an encoded reference from being read" {
  expect references_in("References: [=?utf-8?Q?=3Ca@x=3E?=]") == ["a@x"]
}

test "what only begins like an encoded word hides nothing" {
  field = each("=?<a@x>?Q??=", "=?utf-8?Q?<a@x>", "=?utf-8?X?<a@x>?=", "=?utf-8?B?<a@x>?=")
  expect references_in("References: {field}") == ["a@x"]
}
