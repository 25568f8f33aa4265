// What to do about it depends on whether there's a trial, so the ending says that.
test "an objection says what's wrong in one sentence, and leaves the advice to its ending" (
  trouble: Trouble,
) {
  words = describe_trouble(trouble)
  expect words.ends_with(".") and not words.contains(". ")
}
