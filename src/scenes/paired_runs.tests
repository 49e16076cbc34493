// Two generated runs that should look the same to Ann.
// Each is a new server. With so few identifiers, everyone's requests are about the same mail.
import random
import server/scenarios { power_loss, start }
import ./broker { send, sign_in, sign_in_feeder, with_server }

with scenarios

type Event = request(caller: Text, text: Text) | restart

fn draw_request(edit rng: random.Rng, caller: Str) -> Text {
  ids = List.filled_by(3, _ => "<{rng.below(6)}>")
  domain = "@{rng.below(3)}"
  if caller == "feeder" {
    if rng.below(4) == 0 { return "ATTACH {ids[0]} {ids[1]}\n" }
    references = ids[1..][..rng.below(3)].join(" ")
    return "PUBLISH\nMessage-ID: {ids[0]}\nFrom: jo{domain}\nReferences: {references}\n\n"
  }

  match rng.below(11) {
    0 => "FOLLOW CONVERSATION {ids[0]}\n"
    1 | 2 => "FOLLOW BRANCH {ids[0]}\n"
    3 | 4 => "UNFOLLOW {ids[0]}\n"
    5 => "FOLLOWING\n"
    6 => "TREE {ids[0]}\n"
    7 => "FOLLOW CUSTOMER {domain}\n"
    8 => "UNFOLLOW CUSTOMER {domain}\n"
    9 => "FIND {domain}\n"
    else => "LISTEN {rng.below(4)}\n"
  }
}

fn draw_events(seed: u64, callers: [Str]) -> List<Event> {
  var rng = random.new(seed)
  List.filled_by(30, _ => {
    caller = callers[rng.below(callers.size)]
    if caller == "restart" { :restart } else { :request(caller, draw_request(edit rng, caller)) }
  })
}

// Returns each reply to Ann or the feeder, and then all that Ann follows and has been told.
fn seen_by_ann(events: [Event]) -> List<Text> {
  var seen = List<Text>()
  with_server(() => {
    for event in events + [:request("ann", "FOLLOWING\nFIND\nLISTEN 0\n")] {
      match event {
        :request(caller, text) => {
          if caller == "feeder" { sign_in_feeder("once") } else { sign_in(caller, on: "once") }
          reply = send("once", text)
          scenarios.close("once")
          refusals: List<Text> = if text.starts_with("ATTACH") {
            ["ERR no_message\n", "ERR has_parent\n", "ERR loop\n"]
          } else {
            ["ERR ahead\n", "ERR not_following\n"]
          }

          expect reply.starts_with("OK") or refusals.has(reply)
          if caller == "ann" or caller == "feeder" { seen.push(reply) }
        }
        :restart => {
          power_loss()
          start([])
        }
      }
    }
  })

  seen
}

test "Ann can't tell what other people have asked for" (seed: u64) {
  // One name begins with hers, so its rows are next to hers.
  events = draw_events(seed, ["feeder", "ann", "anna", "bob"])
  alone = events.filter(event => event is :request("feeder" | "ann", _))
  expect seen_by_ann(events) == seen_by_ann(alone)
}

test "Ann can't tell whether the power has failed between requests" (seed: u64) {
  events = draw_events(seed, ["feeder", "feeder", "ann", "ann", "ann", "restart"])
  expect seen_by_ann(events) == seen_by_ann(events.filter(event => event is not :restart))
}
