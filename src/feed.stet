// How far a listening connection has got through its person's notices.
import ./access { Person }
import ./message_id { MessageId }
import ./replies
import ./state { State }

const notices_per_batch = 100

pub type Feed { pub readonly person: Person, pub readonly last_sent: Size }

// The client says that it has the notices up to `after`.
pub fn start(person: Person, after: Size) -> Feed { Feed { person, last_sent: after } }

pub fn Feed.has_news(self, saved: State) -> Bool {
  saved.notices.latest_number(@person) > @last_sent
}

// Returns the lines of the next few notices, and moves past them.
pub fn Feed.next_lines(edit self, saved: State) -> List<Text> {
  // Each batch goes on from the one before, so none of the person's notices is skipped or repeated.
  claim @person == old @person and @last_sent == old @last_sent + result.size
  claim every i, line in result {
    any id: MessageId {
      saved.notices.told.row((@person, id)) is some(notice)
        and notice.number == old @last_sent + i + 1
        and line == replies.notice_line(saved, id, notice)
    }
  }

  claim result.is_empty() == (saved.notices.latest_number(@person) <= old @last_sent)

  batch = saved.notices.after(@person, @last_sent, notices_per_batch)
  @last_sent += batch.size
  batch.map(((id, notice)) => replies.notice_line(saved, id, notice))
}
