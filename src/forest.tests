import ./helpers { id_of, mail_of }

fn forest_of(mails: [Str]) -> Forest {
  var forest = Forest.new()
  for mail in mails.map(mail_of) {
    _ = forest.thread(mail.id, mail.references.parent_chain, mail.references.other_chains)
  }

  forest
}

// Returns `id`, its parent, and so on up to its root.
fn Forest.path_up(self, id: MessageId) -> List<MessageId> {
  var lineage: List<MessageId> = [id], at = id
  while @parent_of(at) is some(parent) {
    lineage.push(parent)
    at = parent
  }

  lineage
}

// Draws the tree that has "a" in it, with a dot for each level.
fn tree_after(mails: [Str]) -> Text {
  forest = forest_of(mails)
  root = forest.path_up("a").last() else panic("a lineage has at least its own place")
  forest.tree(root).map(place => ".".repeat(place.depth) + place.id).join(" ")
}

test "replies go under their parents, whichever comes first" {
  expect tree_after(["a", "a b", "a b c", "a d"]) == "a .b ..c .d"
  expect tree_after(["a d", "a b c", "a b", "a"]) == "a .b ..c .d"
}

test "places are held for missing parents" { expect tree_after(["a b c d"]) == "a .b ..c ...d" }

test "a missing message links two trees when it arrives" {
  expect tree_after(["a", "b c", "c d"]) == "a"
  expect tree_after(["a", "b c", "c d", "a b"]) == "a .b ..c ...d"
}

test "a message that names two trees links them" {
  expect tree_after(["a", "a b", "x", "x y", "b y z"]) == "a .b ..x ...y ....z"
}

test "a gap in the references is filled in later" {
  expect tree_after(["a c d"]) == "a .c ..d"
  expect tree_after(["a c d", "a b c e"]) == "a .b ..c ...d ...e"
  expect tree_after(["a c d", "b c"]) == "a .b ..c ...d"
  expect tree_after(["b c", "a c d"]) == "a .b ..c ...d"
}

test "another message can't move one from the parent that it names" {
  expect tree_after(["a b", "a c", "b c d"]) == "a .b .c ..d"
}

test "references that loop don't make a loop" {
  expect tree_after(["a a"]) == "a"
  expect tree_after(["a b", "b a"]) == "a .b"
  expect tree_after(["a b", "b c", "c a"]) == "a .b ..c"
  expect tree_after(["a b a b c"]) == "a .b ..c"
}

test "a message's own header corrects references that were in the wrong order" {
  expect tree_after(["b a c"]) == "b .a ..c"
  expect tree_after(["b a c", "a b"]) == "a .b .c"
  expect tree_after(["x b a c", "a b"]) == "x .a ..b ..c"
}

test "where references leave the order of two ancestors open, neither is put above the other" {
  expect tree_after(["a c d", "b c e"]) == "a .c ..d ..e"
  expect tree_after(["a c d", "b c e", "b c"]) == "a .b ..c ...d ...e"
  expect tree_after(["b c e", "a c d"]) == "a"
  expect tree_after(["b c e", "a c d", "b c"]) == "a .b ..c ...d ...e"
  expect tree_after(["b c e", "a c d", "b c", "a b"]) == "a .b ..c ...d ...e"
}

test "a place that's above a branch without being its parent has it, until a header says otherwise" {
  expect forest_of(["a c d", "b c e"]).branch("b").sorted() == ["b", "c", "d", "e"]

  // The last mail says that b is below c, so it can't be above it.
  mails = each(["a c d", "b c e", "c b"], ["b c e", "a c d", "c b"])
  expect forest_of(mails).branch("b") == ["b"]
  expect tree_after(mails) == "a .c ..b ..d ..e"
}

test "five places of unknown order can be above one, and a sixth is ignored" {
  forest = forest_of(["1 a u", "2 a v", "2 a again", "3 a w", "4 a x", "5 a y", "6 a z"])
  expect forest.lineage("a").keys().sorted() == ["1", "2", "3", "4", "5", "a"]
}

// A mail program keeps the first reference and some of the latest, or only the latest.
type Sent { parent: u8, keeps_first: Bool, keeps_latest: u8, delay: u8 }

test "honest mail gives the true tree in any order, and no false ancestor on the way" (
  sent: List<Sent>,
) {
  var ancestors: List<List<MessageId>> = [[]]
  var mails: List<(u8, MessageId, List<MessageId>)> = []
  for i, reply in sent.first_items(25) {
    parent = i - Int(reply.parent) % min(i + 1, 3)
    all = ancestors[parent] + [id_of("{parent}")]
    var references = copy all.last_items(1 + Int(reply.keeps_latest) % 3)
    if reply.keeps_first and references.size < all.size { references.insert(0, all[0]) }
    mails.push((reply.delay, id_of("{i + 1}"), references))
    ancestors.push(all)
  }

  var forest = Forest.new()
  for (_, id, references) in mails.sorted_by(each_mail => each_mail.0) {
    _ = forest.thread(id, references, [])
    for i, truth in ancestors {
      expect forest.path_up(id_of("{i}"))[1..].all(above => truth.has(above))
    }
  }

  for i, truth in ancestors { expect forest.path_up(id_of("{i}"))[1..].reversed() == truth }
}
