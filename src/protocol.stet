// Parses a line into a request. README.md lists the commands.
import ./rejection { Rejection }

pub type Request = publish | quit

pub fn parse(line: [u8]) -> Request {
  text = line.utf8() else fail Rejection.unknown
  match text.words().list() {
    ["PUBLISH"] => :publish
    ["QUIT"] => :quit
    else => fail Rejection.unknown
  }
}
