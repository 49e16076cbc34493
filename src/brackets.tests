import ./message_id

fn insides(field: Str) -> List<Text> { find_all(field).map(item => message_id.spell(item.inside)) }

test "comments are skipped between brackets, and kept inside them" {
  expect insides(`(by <x>) <a(1)> (b (c) \) <y>) <b(>`) == ["a(1)", "b("]
  expect insides(`"Bo \" :-(" <a>`) == ["a"]
}

test "folding is undone, and a bracket or a quote that's left open hides nothing" {
  expect insides("<a\t @x> <cut <b> \"Mon <c> <cut") == ["a@x", "b", "c"]
}

test "each item has the text that led up to it" {
  expect find_all(`Re <a>(b)<c>; from  "Bo" <d>`).map(item => item.lead)
    == ["Re", "", `; from "Bo"`]
}

fn makes_word(between: [u8]) -> Bool { find_all(concat(["<a>", between, "<b>"]))[1].follows_word }

test "a word is a closed quote, or text with a letter and no @" {
  expect makes_word(each(`""`, `"bo@x"`, "a", "é", "by bo@x", "Bo<cut ", "<cut Bo "))
  expect makes_word([0xe9])
  expect not makes_word(each("", " ;, 12 ", `"`, "–", "bo@x", "(Bo)", "<cut ", `<"cut"(1)short`))
}
