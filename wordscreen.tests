// The lists that compiling refuses. The other tests of the package's calls are in tests/.

test "a blank phrase is refused, with its place" {
  expect compile(["rat", ""], []) fails :blank_phrase(:blocked, 1)
  expect compile(["rat"], [" \t\u{200b}"]) fails :blank_phrase(:permitted, 0)
  expect "{CompileError.blank_phrase(:blocked, 1)}" == "the blocked phrase at index 1 is blank"
}

test "the limit counts the folded characters of both lists" {
  expect compile_within(5, ["я я я"], ["ß"], :ignored).state_count() == 6
  expect compile_within(4, ["я я я"], ["ß"], :ignored) fails :too_large
}

test "the limit counts both texts of a permitted phrase that has two" {
  expect compile_within(8, [], ["я я я"], :ignored).state_count() == 8
  expect compile_within(7, [], ["я я я"], :ignored) fails :too_large
  expect compile_within(32, [], ["\u{fdfa}"], :ignored) fails :too_large
}

test "the limit counts each text of a phrase that starts with ւ or վ" {
  expect compile_within(4, ["վա"], [], :ignored).state_count() == 5
  expect compile_within(3, ["վա"], [], :ignored) fails :too_large
  expect compile_within(13, [], ["ւ ա"], :ignored).state_count() == 12
  expect compile_within(12, [], ["ւ ա"], :ignored) fails :too_large
}
