type Number = Int where 0 <= it <= 5

fn ids_of(numbers: [Number]) -> List<Text> { numbers.map(number => "{number}") }

test "a move puts one guest before another and leaves the rest in order, whatever was saved" (
  saved: List<Number>,
  mover: Number,
  follower: Number?,
) {
  guests = ids_of([0, 1, 2, 3, 4, 5])
  (id, before): (Text, Text?) = ("{mover}", follower.map(number => "{number}"))
  var order = Order { ids: ids_of(saved) }
  listed = order.arranged(guests)
  order.take_in(listed)
  expect order.arranged(guests) == listed

  order.move(id, before)
  var expected = listed.filter(other => other != id)
  expected.insert(expected.find_where(other => other == before) else 5, id)
  expect order.arranged(guests) == expected
}
