import random
import ./customer { Customer }
import ./helpers { heard_by, id_of, mail_of }
import ./mail { Summary }
import ./replies

fn State.publish_all(edit self, mails: [Str]) {
  for words in mails { _ = @publish(mail_of(words)) }
}

fn State.conversation(self, id: MessageId) -> List<MessageId> {
  @conversations.places(@conversations.label_of(id)).sorted()
}

// ## Conversations

test "a linking message merges the conversations that it names, and no others" {
  var state = State {}
  state.publish_all(["a b", "c d", "e f", "g"])
  expect state.conversation("b") == ["a", "b"]

  state.publish_all(["b d g"])
  expect state.conversation("b") == ["a", "b"]  // That identifier was taken.

  state.publish_all(["b d g h"])
  expect state.conversation(each("a", "d", "h")) == ["a", "b", "c", "d", "g", "h"]
  expect state.conversation("e") == ["e", "f"]
}

test "a standard header joins every message that it names, and no other" (seed: u64) {
  var rng = random.new(seed), header = "Message-ID: <0>\n", named = Set.of([id_of("0")])
  for field in ["References", "In-Reply-To"] {
    header.add("{field}:")
    for _ in 0..rng.below(4) {
      id = id_of("{rng.below(8)}")
      header.add("{["", " ", "\n\t", " (from Bo <bo@x>) "][rng.below(4)]}<{id}>")
      named.add(id)
    }

    header.add("\n")
  }

  var state = State {}
  _ = state.publish(mail.parse(header) else panic("it has an identifier"))
  expect state.conversation("0") == named.keys().sorted()
}

test "a conversation is shown whole even if references don't say how its trees fit together" {
  var state = State {}
  state.publish_all(["a c d", "b c e"])
  expect replies.tree(state, "b").lines() == [
    "OK 5",
    "0 <a> missing",
    "1 <c> missing",
    `2 <d> "" "" "Deal"`,
    `2 <e> "" "" "Deal"`,
    "0 <b> missing",
  ]
}

// ## Follows

fn whole(id: MessageId) -> Follow { :conversation(id) }
fn branch(id: MessageId) -> Follow { :branch(id) }

test "a merge keeps everyone's follows" {
  var state = State {}
  state.publish_all(["a b", "c d e"])
  state.follow("ann", whole("a"))
  state.follow("ann", whole("c"))
  state.follow("bob", branch("b"))
  state.follow("bob", whole("x"))
  state.publish_all(["x b e f"])

  expect state.follows.of_person("ann") == [whole("a"), whole("c")]
  expect state.follows.of_person("bob") == [branch("b"), whole("x")]
  expect state.follows.in_conversation(state.conversations.label_of("f")).size == 4
}

test "each person may have 1,000 follows" {
  var state = State {}
  for i in 0..1_000 { state.follow("ann", whole(id_of("{i}"))) }
  expect state.follow("ann", whole("a")) fails :too_many
  state.follow("ann", branch("7"))
  state.follow("anna", whole("a"))
  state.unfollow("ann", :message("7"))
  state.follow("ann", whole("a"))
}

test "a customer counts as one of a person's 1,000 follows" {
  var state = State {}
  for i in 0..999 { state.follow("ann", whole(id_of("{i}"))) }
  state.follow("ann", :customer("@a.example"))
  expect state.follow("ann", :customer("@b.example")) fails :too_many
  expect state.follow("ann", branch("more@x")) fails :too_many
  state.follow("ann", :customer("@a.example"))
  state.follow("anna", :customer("@b.example"))
}

// ## Notices

test "a new follower hears once of the messages that are there, in the order that they came" {
  var state = State {}
  state.publish_all(["a b c", "a z", "a b", "x"])
  state.follow("ann", branch("b"))
  expect heard_by(state, "ann") == "1 existing c, 2 existing b"

  state.follow("ann", whole("c"))
  expect heard_by(state, "ann", after: 2) == "3 existing z"

  state.unfollow("ann", :message("c"))
  state.follow("ann", whole("a"))
  expect heard_by(state, "ann", after: 3) == ""
  expect heard_by(state, "an") == ""
}

test "a conversation's follower hears of replies, and of a parent that comes late" {
  var state = State {}
  state.follow("ann", whole("c"))
  state.publish_all(["a", "b c", "x", "c d", "a b", "a b"])
  expect heard_by(state, "ann") == "1 new c, 2 new d, 3 found a, 4 new b"
}

test "in a merge, each person hears of the other side, and nobody hears twice" {
  var state = State {}
  state.follow("ann", whole("a"))
  state.follow("bob", whole("x"))
  for id in ["a", "x"] { state.follow("cy", whole(id_of(id))) }
  state.publish_all(["a", "x", "a b", "x y", "b y z", "z end"])
  expect heard_by(state, "ann") == "1 new a, 2 new b, 3 found x, 4 found y, 5 new z, 6 new end"
  expect heard_by(state, "bob") == "1 new x, 2 new y, 3 found a, 4 found b, 5 new z, 6 new end"
  expect heard_by(state, "cy") == "1 new a, 2 new x, 3 new b, 4 new y, 5 new z, 6 new end"
}

test "after a merge, a conversation is followed until each follow on it has ended" {
  var state = State {}
  for id in ["a", "x"] { state.follow("ann", whole(id_of(id))) }
  state.publish_all(["a x b"])
  state.unfollow("ann", :message("a"))
  state.publish_all(["a c"])
  state.unfollow("ann", :message("x"))
  state.publish_all(["a d"])
  expect heard_by(state, "ann") == "1 new b, 2 new c"
}

test "a branch's follower hears of what's below it, and not of its parents or neighbors" {
  var state = State {}
  state.follow("ann", branch("b"))
  state.publish_all(["a", "a b", "a x", "b c", "x y", "c d"])
  expect heard_by(state, "ann") == "1 new b, 2 new c, 3 new d"
}

test "earlier messages are announced when they're found to be in a branch" {
  var state = State {}
  state.follow("ann", branch("b"))

  // The link comes from the missing message, from a reply's references, or by filling a gap.
  mails = each(
    ["c d", "d e", "b c"],
    ["c d", "d e", "b c z"],
    ["a c d", "d e", "a b c z"],
    ["a c d", "d e", "b c"],
  )
  state.publish_all(mails)
  expect heard_by(state, "ann") == "1 found d, 2 found e, 3 new {mail_of(mails[2]).id}"
}

test "follows that overlap, or come to, announce a message once" {
  var state = State {}
  for id in ["a", "c"] { state.follow("ann", branch(id_of(id))) }
  state.follow("ann", whole("x"))
  state.publish_all(["a", "b c", "c d", "a b", "a n", "x n y", "d e"])
  expect heard_by(state, "ann") == "1 new a, 2 new c, 3 new d, 4 new b, 5 new n, 6 new y, 7 new e"
}

// ## Attaching

// Draws the conversation that has "a" in it, with a dot for each level.
fn State.drawn(self) -> Text {
  roots = @conversation("a").filter(id => @forest.parent_of(id) is none)
  roots.flat_map(root => @forest.tree(root)).map(it => ".".repeat(it.depth) + it.id).join(" ")
}

test "a parent that others' references had put below the reply is taken out from there" {
  var state = State {}
  state.publish_all(["a", "b c", "a b z"])
  state.follow("ann", branch("c"))
  expect state.drawn() == "a .b ..c ..z"

  state.attach("a", "c")
  expect state.drawn() == "b .c ..a .z"
  expect heard_by(state, "ann") == "1 existing c, 2 found a"
}

test "a place that was guessed to be above the reply goes above its parent" {
  var state = State {}
  state.publish_all(["b", "c", "a c d"])
  state.follow("ann", branch("a"))
  state.attach("c", "b")
  expect state.drawn() == "a .b ..c ...d"
  expect heard_by(state, "ann") == "1 existing c, 2 existing d, 3 found b"
}

test "an ATTACH that agrees with a guess makes it final" {
  var state = State {}
  state.publish_all(["c", "a c d"])
  state.attach("c", "a")
  state.publish_all(["a b c e"])
  expect state.drawn() == "a .b .c ..d ..e"
  expect state.attach("c", "b") fails :has_parent
}

test "a parent that comes later and says that it answers the reply isn't believed" {
  var state = State {}
  state.publish_all(["b"])
  state.attach("b", "a")
  state.publish_all(["b a"])
  expect state.drawn() == "a .b"

  // Its header hasn't put it anywhere.
  expect state.attach("a", "b") fails :loop
  state.attach("a", "x")
  expect state.drawn() == "x .a ..b"
}

// ## A plain model
// It works everything out afresh after each step. With so few names, references are often broken.

type Name = a | b | c | d | e | f | g | h
type Who = ann | bob

table Sender | address: Str {
  nobody     | ""
  jo         | "jo@acme"
  al         | "al@acme"
  cy         | "cy@eu.acme"
}

// They're in byte order.
table KnownCustomer | word: Str {
  acme              | "@acme"
  europe            | "@eu.acme"
  al                | "al@acme"
  jo                | "jo@acme"
}

type Step =
  | publish(Name, List<Name>, Sender)
  | attach(Name, Name)
  | follow(Who, follows.Scope, Name)
  | unfollow(Who, Name)
  | follow_customer(Who, KnownCustomer)
  | unfollow_customer(Who, KnownCustomer)

type Model {
  mails: Map<Name, List<Name>> = Map(),  // Each message's references, in the order of arrival.
  attached: Map<Name, Name> = Map(),
  follows: Map<(Who, Name), follows.Scope> = Map(),
  senders: Map<Name, Sender> = Map(),
  customers: Set<(Who, KnownCustomer)> = Set(),
  heard: Map<Who, Map<Name, Reason>> = Map(),
}

fn Name.id(self) -> MessageId { id_of(@name) }
fn KnownCustomer.value(self) -> Customer { Customer.of(@word) else panic("it isn't a customer") }

fn Model.conversation(self, name: Name) -> Set<Name> {
  var found = Set.of([name])
  for _ in Name.all {
    for id, references in @mails {
      if found.has(id) or references.any(other => found.has(other)) {
        found.extend(references + [id])
      }
    }

    for reply, parent in @attached {
      if found.has(reply) or found.has(parent) { found.extend([reply, parent]) }
    }
  }

  found
}

// The parents from ATTACH, and those that messages name themselves unless that closed a loop.
fn Model.own_parents(self) -> Map<Name, Name> {
  var parents = @attached
  for id, references in @mails {
    parent = references.last() else continue
    if not parents.has(id) and root_of(parent, parents) != id { parents[id] = parent }
  }

  parents
}

fn root_of(name: Name, parents: Map<Name, Name>) -> Name {
  var top = name
  while parents.get(top) is some(above) { top = above }
  top
}

fn Model.refusal_to_attach(self, reply: Name, parent: Name) -> Rejection? {
  parents = @own_parents()
  if not @mails.has(reply) { return :no_message }
  if parents.get(reply) == parent { return none }
  if parents.has(reply) { return :has_parent }
  if root_of(parent, parents) == reply { :loop } else { none }
}

// No spec says what to guess from broken references, so branches follow the real links here.
// audience.tests works them out for itself, from honest mail.
fn ancestors(state: State, name: Name) -> List<MessageId> {
  found = state.forest.lineage(name.id()).keys().filter(place => place != name.id())
  expect found.all(above => not state.forest.lineage(above).has(name.id()))
  expect state.forest.parent_of(name.id()) != name.id()
  found
}

fn Model.covers(self, state: State, who: Who, followed: Name, name: Name) -> Bool {
  match @follows.get((who, followed)) else return false {
    :conversation => @conversation(followed).has(name)
    :branch => name == followed or ancestors(state, name).has(followed.id())
  }
}

fn Model.has_written(self, customer: KnownCustomer, name: Name) -> Bool {
  @conversation(name).any(other => {
    @senders.get(other) is some(sender) and sender.address.ends_with(customer.word)
  })
}

// Those of the person's follows that cover this place.
fn Model.covering(self, state: State, who: Who, name: Name) -> List<Follow> {
  named = Name.all.filter(followed => @covers(state, who, followed, name))
  customers = KnownCustomer.all.filter(
    customer => @customers.has((who, customer)) and @has_written(customer, name)
  )
  @follows_among(who, named, customers)
}

fn Model.follows_among(self, who: Who, names: [Name], customers: [KnownCustomer]) -> List<Follow> {
  names.filter_map(name => @follows.get((who, name))?.on(name.id()))
    + customers.filter(it => @customers.has((who, it))).map(it => Follow.customer(it.value()))
}

fn take_step(edit state: State, edit model: Model, step: Step) {
  match step {
    :publish(name, listed, sender) => {
      references = listed.first_items(4).filter(other => other != name)
      unsigned = mail_of((references + [name]).map(it => it.name).join(" "))
      summary = Summary { date: "", from: sender.address, subject: "Deal-{name.name}" }
      customers = customer.all_of(sender.address)
      published = state.publish(Mail { ..unsigned, summary, customers })
      expect (published is :duplicate) == model.mails.has(name)
      if published is :new {
        model.mails[name] = references
        model.senders[name] = sender
      }
    }
    :attach(reply, parent) => {
      refusal = model.refusal_to_attach(reply, parent)
      state.attach(reply.id(), parent.id()) catch reason {
        expect reason == refusal
        return
      }

      expect refusal is none
      model.attached[reply] = parent
    }
    :follow(who, scope, name) => {
      state.follow(who.name, scope.on(name.id()))
      model.follows[(who, name)] = scope
    }
    :unfollow(who, name) => if model.follows.swap_remove((who, name)) is none {
      expect state.unfollow(who.name, :message(name.id())) fails :not_following
    } else {
      state.unfollow(who.name, :message(name.id()))
    }
    :follow_customer(who, customer) => {
      state.follow(who.name, :customer(customer.value()))
      model.customers.add((who, customer))
    }
    :unfollow_customer(who, customer) => if model.customers.swap_remove((who, customer)) {
      state.unfollow(who.name, :customer(customer.value()))
    } else {
      expect state.unfollow(who.name, :customer(customer.value())) fails :not_following
    }
  }
}

fn Model.check_threads(self, state: State) {
  for name, parent in @own_parents() { expect state.forest.parent_of(name.id()) == parent.id() }
  for name in Name.all {
    conversation = @conversation(name).map(other => other.id()).sorted()
    expect state.conversation(name.id()) == conversation
    expect ancestors(state, name).all(above => conversation.has(above))

    // A place may be in several branches, but TREE shows it once.
    shown = replies.tree(state, name.id())
      .lines()[1..]
      .map(line => id_of(line.cut('<').1?.cut('>').0 else "?"))
    expect shown.sorted() == conversation
  }
}

// A person's new notices are just the messages that they now follow and haven't heard of.
fn Model.check_notices(edit self, state: State, who: Who, step: Step) {
  var heard = @heard.get(who) else Map<Name, Reason>()
  for name, _ in @mails {
    covering = @covering(state, who, name)
    if heard.has(name) or covering.is_empty() { continue }
    heard[name] = match step {
      :publish(published, _, _) => if published == name { :new } else { :found }
      :attach(_, _) => :found
      else => :existing
    }

    notice = state.notices.told.get((who.name, name.id())) else panic("{name} wasn't announced")
    expect covering.has(notice.follow)
  }

  var lines = List<Text>()
  for name, reason in heard { lines.push("{lines.size + 1} {reason.name} {name.name}") }
  expect heard_by(state, who.name) == lines.join(", ")
  @heard[who] = heard
}

// A conversation is listed at the last of its messages to arrive.
fn Model.check_find(self, state: State, who: Who, words: [Text]) {
  var lines = List<Text>()
  for name in @mails.keys().reversed() {
    conversation = @conversation(name)
    arrived = @mails.keys().filter(other => conversation.has(other))
    text = arrived.map(other => "{@senders[other].address} deal-{other.name}").join(" ")
    if arrived.last() != name or not words.all(word => text.contains(word)) { continue }

    count = arrived.count(other => not @covering(state, who, other).is_empty())
    coverage = if count == 0 {
      "unfollowed"
    } else if count < arrived.size {
      "partly"
    } else {
      "followed"
    }

    details = "\"\" \"{@senders[name].address}\" \"Deal-{name.name}\""
    lines.push("{arrived.size} {coverage} <{name.name}> {details}\n")
  }

  expect replies.find(state, who.name, words) == "OK {lines.size} {lines.size}\n{lines.join("")}"
}

fn check_steps(steps: [Step]) {
  var state = State {}, model = Model {}
  for step in steps {
    take_step(edit state, edit model, step)
    model.check_threads(state)
    for who in Who.all {
      model.check_notices(state, who, step)
      model.check_find(state, who, [])
      model.check_find(state, who, ["@acme", "deal-a"])
      expect state.follows.of_person(who.name)
        == model.follows_among(who, Name.all, KnownCustomer.all)
    }
  }
}

test "threads, follows and notices agree with a plain model" (steps: List<Step>) {
  check_steps(steps.first_items(30))
}

fn draw_mail(edit rng: random.Rng, name: Name, max_references: Size) -> Step {
  count = rng.below(max_references + 1)
  references = List.filled_by(count, _ => Name.all[rng.below(Name.all.size)])
  :publish(name, references, Sender.all[rng.below(Sender.all.size)])
}

// Generated lists are mostly short, and seldom have a branch followed before its mail is tangled.
test "the model agrees when branches are followed before every message comes" (seed: u64) {
  var rng = random.new(seed), names = List.filled_by(Name.all.size, i => Name.all[i])
  var steps = List<Step>()
  for who in Who.all {
    steps.push(:follow(who, :branch, names[rng.below(names.size)]))
  }

  rng.shuffle(edit names)
  for name in names { steps.push(draw_mail(edit rng, name, max_references: 4)) }

  check_steps(steps)
}

test "the model agrees when customers are followed and dropped while mail comes" (seed: u64) {
  var rng = random.new(seed), steps = List<Step>()
  for name in Name.all { steps.push(draw_mail(edit rng, name, max_references: 2)) }
  for who in Who.all {
    for customer in KnownCustomer.all {
      steps.push(:follow_customer(who, customer))
      steps.push(:unfollow_customer(who, customer))
    }

    steps.push(:follow(who, :branch, Name.all[rng.below(Name.all.size)]))
  }

  rng.shuffle(edit steps)
  check_steps(steps)
}

test "the model agrees when replies are attached among mail that's often stray" (seed: u64) {
  var rng = random.new(seed), following = List<Step>(), steps = List<Step>()
  for who in Who.all {
    name = Name.all[rng.below(Name.all.size)]
    following.push(match rng.below(4) {
      0 => :follow(who, :conversation, name)
      1 => :follow_customer(who, KnownCustomer.all[rng.below(KnownCustomer.all.size)])
      else => :follow(who, :branch, name)
    })
  }

  for name in Name.all {
    max_references = if rng.below(2) == 0 { 0 } else { 4 }
    steps.push(draw_mail(edit rng, name, max_references))
    for _ in 0..2 {
      steps.push(:attach(name, Name.all[rng.below(Name.all.size)]))
    }
  }

  rng.shuffle(edit steps)
  check_steps(following + steps)
}
