test "comments are skipped between brackets, and kept inside them" {
  expect find_all(`(by <x>) <a(1)> (b (c) \) <y>) <b(>`) == ["a(1)", "b("]
  expect find_all(`"Bo \" :-(" <a>`) == ["a"]
}

test "folding is undone, and a bracket or a quote that's left open hides nothing" {
  expect find_all("<a\t @x> <cut <b> \"Mon <c> <cut") == ["a@x", "b", "c"]
}
