// The mail that has arrived, and which customers have written in which conversations.
import server/store
import ./conversations { Conversations, Label }
import ./customer { Customer }
import ./mail { Summary }
import ./message_id { MessageId }

pub data Message {
  arrival: Int,  // It counts the messages from 1, in the order that they were published.
  summary: Summary,
  sent_by: List<Customer>? = none,  // It's none if the message was saved before senders were read.
}

// The summary's From is decoded and cut short, so it's only used if there's nothing better.
pub fn Message.customers(self) -> List<Customer> {
  // It runs on every message at each start, so no From may keep the store from opening.
  claim never panics
  claim terminates

  @sent_by else customer.all_of(@summary.from)
}

pub data MessageIndexes { customer: store.Index<Customer> }

pub MessageIndexes is store.Indexes<MessageId, Message> {
  fn add_keys(edit self, _id: MessageId, message: Message) {
    claim every customer: Customer {
      @customer.has(customer)
        == ((old @customer).has(customer) or message.customers().has(customer))
    }

    for customer in message.customers() { @customer.add(customer) }
  }
}

pub type Messages = store.Table<MessageId, Message, store.InMemory, MessageIndexes>

// Returns each conversation that the customer has written in, once.
pub fn conversations_of(
  messages: Messages,
  conversations: Conversations,
  customer: Customer,
) -> List<Label> {
  claim every label: Label {
    result.has(label) == has_written(messages, conversations, customer, label)
  }

  conversations.labels_of(messages.all_with_key(it => it.customer, customer).keys())
}

pub fn customers_in(
  messages: Messages,
  conversations: Conversations,
  label: Label,
) -> List<Customer> {
  claim every customer: Customer {
    result.has(customer) == has_written(messages, conversations, customer, label)
  }

  conversations.places(label).flat_map(id => messages.read(id, it => it.customers()) else [])
}

// Whether the message has arrived, and is from that customer.
pub spec fn is_from(messages: Messages, id: MessageId, customer: Customer) -> Bool {
  messages.row(id) is some(message) and not is_not_from(message, customer)
}

// The store's rules have to have an answer even if reading a sender would run out of memory.
spec fn is_not_from(message: Message, customer: Customer) -> Bool {
  if message.customers() returns all { not all.has(customer) }
}

pub spec fn has_written(
  messages: Messages,
  conversations: Conversations,
  customer: Customer,
  label: Label,
) -> Bool {
  opaque
  any id: MessageId {
    is_from(messages, id, customer) and conversations.label_of(id) == label
  }
}
