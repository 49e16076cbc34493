// What an In-Reply-To field means. Old programs put the parent's sender there, in angle brackets
// like an identifier. Taking that for a message would join all the conversations in which someone
// answered that sender, so the more text there is among the items, the less is believed.
import ./brackets { Item }
import ./message_id { MessageId }

// None of these is ever the mail itself.
pub data InReplyTo {
  parent: MessageId?,
  answered: List<MessageId>,   // These join the mail's conversation, whichever is its parent.
  chain_ends: Set<Text>,       // Each ends a chain in References, even if it's too long to be used.
  mentioned: List<MessageId>,  // Each item, though it may be an address.
}

// What stands before and between the items.
table Form | joins_all: Bool | ends_chains: Bool {
  list     | true            | true   // Nothing but commas, as in `<a>, <b>`.
  wordless | false           | true   // Other text, as in `<a>; <b>`.
  worded   | false           | false  // A word, as in `<a> from <bo@x>`.
}

pub fn parse(items: [Item], own_id: MessageId) -> InReplyTo {
  form = form_of(items)
  parent = parent_in(items, form)
  var names = items.map(item => message_id.spell(item.inside))
  names.retain(name => not name.is_empty() and name != own_id)
  has_several = names.any(name => name != names[0])
  mentioned = names.filter_map(name => MessageId.of(name))
  InReplyTo {
    parent: if parent == own_id { none } else { parent },
    answered: if form.joins_all { mentioned } else { [] },
    chain_ends: if form.ends_chains and has_several { Set.of(names) } else { Set() },
    mentioned,
  }
}

fn form_of(items: [Item]) -> Form {
  if items.any(item => item.follows_word) { return :worded }
  if items.all(item => item.lead is "" | ",") { :list } else { :wordless }
}

fn parent_in(items: [Item], form: Form) -> MessageId? {
  if items.size > 1 and form is :worded { return parent_in_old_wording(items) }

  // What leads up to the first may be a sender's name all the same, as in `bo@x <bo@x> <id>`.
  first = try items.first()
  message_id.parse(if first.lead.is_empty() { first.inside } else { (try items.last()).inside })
}

// README.md lists the three wordings.
fn parent_in_old_wording(items: [Item]) -> MessageId? {
  [first, second] = items else return none
  opening = first.lead.lower_ascii()
  middle = second.lead.lower_ascii()
  if opening is "" | "your message" and begins_with(middle.trim_prefix(";").trim(), "from") {
    message_id.parse(first.inside)
  } else if begins_with(opening, "message from") or begins_with(middle, "'s message") {
    message_id.parse(second.inside)
  } else {
    none
  }
}

fn begins_with(text: Str, whole_words: Str) -> Bool {
  rest = text.strip_prefix(whole_words) else return false
  rest.is_empty() or rest[0] is ' ' | ':' | ','
}
