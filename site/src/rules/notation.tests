test "an arrangement reads back as it was written" {
  text = each("", "120", "[]", "60 [120 [!118 122] 200] [90]")
  expect read(text).map(rig => write(rig)) == text
}

test "nonsense is refused, and so are more pieces than there are" {
  expect read(each("[", "]", "][", "!", "59", "201", "fast", "[[[[[[]]]]]]")) is none
  expect read("90 ".repeat(12)) is not none and read("90 ".repeat(13)) is none
}
