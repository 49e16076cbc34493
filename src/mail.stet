// Reads the header of one mail. Anyone can send mail to the inbox, so nothing in it is trusted.
import ./customer { Customer }
import ./header
import ./message_id { MessageId }
import ./references { References }

// What staff are shown of a message. None of it has a say in threading.
pub data Summary { date: Text, from: Text, subject: Text }

pub data Mail {
  id: MessageId,
  references: References,
  summary: Summary,
  // Those that its sender counts as. They have no say in threading.
  customers: List<Customer> = [],
}

// Returns none if the header has no usable Message-ID.
pub fn parse(bytes: [u8]) -> Mail? {
  fields = header.parse(bytes)
  id = try message_id.parse_field(fields.raw("message-id"))
  summary = Summary {
    date: fields.printable("date"),
    from: fields.printable("from"),
    subject: fields.printable("subject"),
  }

  Mail {
    id,
    references: references.parse(fields, id),
    summary,
    customers: customer.all_of(fields.undecoded("from")),
  }
}
