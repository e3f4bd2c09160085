// The words of each refusal, and which is given when several would be true.
import ../support/things { Thing, between, choose, single, unlimited }

fn refusal_of(things: [Thing], capacity: Int) -> Text? {
  _ = choose(things, capacity) catch refusal { return "{refusal}" }
  none
}

fn refusal_for_second(thing: Thing) -> Text? { refusal_of([single(1, 1), thing], 5) }

test "an item's weight is checked first, then its value, and then its rule" {
  expect refusal_for_second(between(-1, -1, 3, 2)) == "item 1 has a negative weight"
  expect refusal_for_second(between(1, -1, 3, 2)) == "item 1 has a negative value"
  expect refusal_for_second(between(1, 1, 3, -2)) == "item 1 has a negative limit"
  expect refusal_for_second(between(1, 1, 3, 2)) == "item 1 has a minimum above its maximum"
  expect refusal_for_second(unlimited(0, 1))
    == "item 1 has a value but no weight or limit, so no selection is the best"
}

test "a negative capacity comes ahead of a faulty item" {
  expect refusal_of([single(-1, 1)], -1) == "the capacity is negative"
}

test "a refusal for overflow says that the value may not fit" {
  expect refusal_of(List.filled(2, single(1, 1 << 62)), 2)
    == "the best total value may not fit in an Int"
}
