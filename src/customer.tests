import random
import ./mail

fn customers_in(from: [u8]) -> List<Customer> {
  header = concat(["Message-ID: <me@x>\nFrom: ", from, "\n\n"])
  (mail.parse(header) else panic("it has an identifier")).customers
}

test "a customer is an address or a domain, in lower case" {
  expect parse("Jo@ACME.example") == "jo@acme.example"
  expect parse("@Acme.example") == "@acme.example"
  expect parse("@{"a".repeat(253)}") is not none
  expect parse(each("", "@", "acme.example", "jo@", "a@b@c", "@{"a".repeat(254)}")) is none
  expect parse(each("<jo@x>", "jo>@x", "j o@x", "jö@x", "jo\u{7f}@x", "\u{212a}@x")) is none
}

test "the sender is the first address in From" {
  from = each(
    "Jo <Jo@Acme.example>",
    "jo@acme.example (Jo)",
    `"Lee, Jo" <jo@acme.example>`,
    "Lee, Jo <jo@acme.example>",
    "Jo [Sales <Chairs> <jo@acme.example>",
    "jo@acme.example, eve@evil.example",
    "jo@acme.example, Eve <eve@evil.example>",
    "jo@acme.example, Eve <eve@ev",
    "jo@acme.example (Jo, <eve@evil.example>",
    "Jo <jo@acme.example> Eve <eve@evil.example>",
    "{"n".repeat(300)} <jo@acme.example>",
    "Jo\n\t< jo (at work) @ acme . example >",
    "Nobody:;, Buyers: jo@acme.example, eve@evil.example;",
    "<@relay.example,@evil.example:jo@acme.example>",
    "jo@acme.example\nFrom: eve@evil.example\nSender: eve@evil.example",
  )
  expect customers_in(from) == ["jo@acme.example", "@acme.example"]
}

test "a display name or a comment never counts, encoded or not" {
  from = each(
    `"<jo@acme.example>" <eve@evil.example>`,
    `"\" <jo@acme.example>" <eve@evil.example>`,
    "jo@acme.example <eve@evil.example>",
    "=?utf-8?Q?=3Cjo=40acme.example=3E?= <eve@evil.example>",
    "=?utf-8?Q?<jo@acme.example>?= <eve@evil.example>",
    "=?no charset?X?<jo@acme.example>?= <eve@evil.example>",
    "Jo=?utf-8?Q?<jo@acme.example>?= <eve@evil.example>",
    "eve@evil.example (<jo@acme.example>)",
    `(a (b) \) <jo@acme.example>) eve@evil.example`,
  )
  expect customers_in(from) == ["eve@evil.example", "@evil.example"]
}

test "a mail with no readable sender is nobody's" {
  expect mail.parse("Message-ID: <me@x>\nSender: jo@acme.example\n\n")?.customers == []
  from = each(
    "",
    "Jo",
    "<>",
    "jo@",
    "@acme.example",
    "eve@evil.example@acme.example, jo@acme.example",
    "Jo jo@acme.example",
    "Jo <jo@acme.example",
    `"jo@acme.example"`,
    `"Jo <jo@acme.example>`,
    "(jo@acme.example)",
    "=?utf-8?Q?=3Cjo=40acme.example=3E?=",
  )
  expect customers_in(from).is_empty()
}

test "an odd address still belongs to its domain" {
  local = each("jö", `"jo lee"`, `"jo@evil.example"`, "j".repeat(300))
  expect customers_in("{local}@acme.example") == ["@acme.example"]
  expect customers_in(`"jo"@x`) == [`"jo"@x`, "jo@x", "@x"]
  expect customers_in("jo..lee.@[IPv6:::1]") == ["jo..lee.@[ipv6:::1]", "@[ipv6:::1]"]
}

// Makes a quote, an encoded word or a comment, full of what would mean something outside it.
fn draw_decoy(edit rng: random.Rng, kind: Int) -> Text {
  pieces = ["eve@evil.example", "<", ">", ",", ";", ":", " ", "[", "é", `\"`, `\(`, `\)`, `\\`]
  inside = List.filled_by(rng.below(8), _ => pieces[rng.below(pieces.size)]).join("")
  ["({inside})", "\"{inside}\"", "=?utf-8?Q?{inside}?="][kind]
}

test "whatever its names and comments hold, a mailbox gives its own address" (seed: u64) {
  var rng = random.new(seed)
  name = List.filled_by(rng.below(4), _ => draw_decoy(edit rng, rng.below(3))).join(each("", " "))
  comment = draw_decoy(edit rng, 0)
  mailbox = each("{name}<jo@acme.example>{comment}", "{comment}jo@acme.example{comment}")
  expect customers_in("{mailbox}{each("", ", {name} <eve@evil.example>")}")
    == ["jo@acme.example", "@acme.example"]
}

test "any bytes can be in From, and none after the first address matter" (bytes: List<u8>) {
  expect customers_in(bytes).size <= 3
  expect customers_in(concat(["jo@x,", bytes])) == ["jo@x", "@x"]
}
