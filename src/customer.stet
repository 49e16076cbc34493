// Who a mail is from, in the terms that staff can follow.
import ./sender

const max_size = 254

// An address, as in `jo@acme.example`, or all those at one domain, as in `@acme.example`.
pub type Customer = Text where is_customer(it)

fn is_customer(word: Str) -> Bool {
  word.size <= max_size
    and word.bytes.all(byte => byte is '!'..='~' and byte is not '<' | '>' | 'A'..='Z')
    and word.count("@") == 1
    and not word.ends_with("@")
}

pub fn parse(word: Str) -> Customer? { Customer.of(word.lower_ascii()) }

// The customers whose mail it is, given its From field. An address that's too odd to be a customer
// still belongs to its domain.
pub fn all_of(from: Str) -> List<Customer> {
  (local, domain) = sender.first_address(from) else return []
  address = "{local}@{domain}"
  Set.of([address, address.replace("\"", ""), "@{domain}"].filter_map(word => parse(word))).keys()
}
