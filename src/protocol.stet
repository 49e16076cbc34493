// Parses a line into a request. README.md lists the commands.
import ./customer { Customer }
import ./follows { Follow, Target }
import ./message_id { MessageId }
import ./rejection { Rejection }

pub const max_line_size = 2_048

pub type Greeting = feeder(token: Text) | staff(token: Text)

// Each kind of caller has its own commands, so neither can run the other's.
pub type FeederRequest = publish | attach(reply: MessageId, parent: MessageId) | quit

pub type StaffRequest =
  | follow(Follow)
  | unfollow(Target)
  | following
  | listen(after: Int)
  | tree(MessageId)
  | find(words: List<Text>)
  | quit

pub fn parse_greeting(line: [u8]) -> Greeting {
  text = line.utf8() else fail Rejection.denied
  match text.words().list() {
    ["FEEDER", token] => :feeder(token)
    ["STAFF", token] => :staff(token)
    else => fail Rejection.denied
  }
}

pub fn parse_feeder_request(line: [u8]) -> FeederRequest {
  text = line.utf8_lossy()
  match text.words().list() {
    ["PUBLISH"] => :publish
    ["ATTACH", id, parent] if line.utf8() is not none => :attach(parse_id(id), parse_id(parent))
    ["ATTACH", ..] => fail Rejection.args
    ["QUIT"] => :quit
    else => fail Rejection.unknown
  }
}

pub fn parse_staff_request(line: [u8]) -> StaffRequest {
  text = line.utf8_lossy()
  words = text.words().list()
  match words {
    ["FOLLOW", "CUSTOMER", word] => :follow(:customer(parse_customer(word)))
    ["UNFOLLOW", "CUSTOMER", word] => :unfollow(:customer(parse_customer(word)))
    ["FOLLOW" | "UNFOLLOW", "CUSTOMER", ..] => fail Rejection.args
    _ if line.utf8() is none => fail Rejection.unknown
    ["FOLLOW", "CONVERSATION", id] => :follow(:conversation(parse_id(id)))
    ["FOLLOW", "BRANCH", id] => :follow(:branch(parse_id(id)))
    ["UNFOLLOW", id] => :unfollow(:message(parse_id(id)))
    ["FOLLOWING"] => :following
    ["LISTEN", number] => :listen(number.parse_digits(10) else fail Rejection.args)
    ["TREE", id] => :tree(parse_id(id))
    ["FIND", ..] => :find(words[1..].map(word => copy word))
    ["QUIT"] => :quit
    ["FOLLOW" | "UNFOLLOW" | "FOLLOWING" | "LISTEN" | "TREE" | "QUIT", ..] => fail Rejection.args
    else => fail Rejection.unknown
  }
}

fn parse_id(word: Str) -> MessageId { message_id.parse_word(word) else fail Rejection.args }

fn parse_customer(word: Str) -> Customer { customer.parse(word) else fail Rejection.args }
