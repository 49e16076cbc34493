fn insides(field: Str) -> List<Text> { find_all(field).map(pair => pair.inside) }

test "comments are skipped between brackets, and kept inside them" {
  expect insides(`(by <x>) <a(1)> (b (c) \) <y>) <b(>`) == ["a(1)", "b("]
  expect insides(`"Bo \" :-(" <a>`) == ["a"]
}

test "folding is undone, and a bracket or a quote that's left open hides nothing" {
  expect insides("<a\t @x> <cut <b> \"Mon <c> <cut") == ["a@x", "b", "c"]
}

test "each pair has the words that led up to it" {
  expect find_all(`Re <a>(b)<c>; from "Bo" <d>`).map(pair => pair.words_before)
    == ["Re ", "", `; from " `]
}
