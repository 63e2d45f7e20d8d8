test "an int has one spelling, and fits in 64 bits" {
  expect Kind.int.accepts(each("0", "42", "-7", "9223372036854775807", "-9223372036854775808"))
  expect not Kind.int.accepts(each("", "-", "-0", "007", "+1", "1.0", "9223372036854775808", "٣"))
}

test "a uuid is lower-case hex, with its dashes in place" {
  expect Kind.uuid.accepts("123e4567-e89b-12d3-a456-426614174000")
  expect not Kind.uuid.accepts(
    each(
      "123E4567-E89B-12D3-A456-426614174000",
      "123e4567-e89b-12d3-a456-42661417400g",
      "123e4567-e89b-12d3-a456-4266141740000",
      "123e4567e-89b-12d3-a456-426614174000",
      "123e45670e89b012d30a4560426614174000",
    )
  )
}

test "a pattern has to match the whole path" {
  user: Pattern = [:literal("users"), :parameter(:text)]
  expect matches(user, ["users", "ann"])
  expect not matches(user, ["users"])
  expect not matches(user, ["users", ""])
  expect not matches(user, ["Users", "ann"])
  expect not matches(user, ["users", "ann", "posts"])
  expect show(user) == `/users/{text}` and show([]) == "/"
}

test "with no path parameter, a pattern only beats another by having an extra literal" {
  exact: Pattern = [:literal("a"), :literal("1")]
  left: Pattern = [:literal("a"), :parameter(:text)]
  left_int: Pattern = [:literal("a"), :parameter(:int)]
  right: Pattern = [:parameter(:text), :literal("1")]
  expect beats(exact, left) and beats(exact, right)
  expect not beats(left, exact) and not beats(left, left)
  expect not beats(left, right) and not beats(right, left)
  expect not beats(left_int, left) and not beats(left, left_int)
}
