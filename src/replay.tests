import ./samples { weeks }

test "one missing part fails the whole job" {
  expect replay([1, 1, 0], weeks("abc ab")) == [false, true]
}

test "a job needs its full quantity" { expect replay([2], weeks("aaa aa")) == [false, true] }

test "a used part stays gone until the next week" {
  expect replay([1], weeks("a a|a")) == [true, false, true]
}

test "what's left over isn't added to the next week's stock" {
  expect replay([1, 1], weeks("b|a a")) == [true, true, false]
}

test "a bigger kit can complete fewer jobs" {
  expect replay([1, 1, 0], weeks("abc a b")) == [false, true, true]
  expect replay([1, 1, 1], weeks("abc a b")) == [true, false, false]
}
