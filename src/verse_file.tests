test "a verse's number is set aside, but never a word" {
  number = each("4", "4.", "4b", "23:4")
  expect split_number("{number} Sing praise") == (number, "Sing praise")

  verse = each("4The Lord", "4O God", "a song", "... and", "4")
  expect split_number(verse) == ("", verse)
}
