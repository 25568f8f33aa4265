// What to do about it depends on whether there's a trial, so the note adds that.
test "an objection says what's wrong in one sentence, and leaves the advice to the note" (
  trouble: Trouble,
) {
  words = describe_trouble(trouble)
  expect words.ends_with(".") and not words.contains(". ")
}
