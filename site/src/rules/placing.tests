import ./examples { Example }
import ./fixtures { one_hill }
import ./units { meter, mile }

test "26.2 miles is a marathon's finish, but 26.1 isn't" {
  marathon = Example.marathon.plan()
  expect rounded_to_finish(marathon, 262 * mile / 10) == marathon.length
  expect rounded_to_finish(marathon, 261 * mile / 10) == 261 * mile / 10
}

test "places snap to tenths, and stay on the course" {
  places = [-70, 1249, 1251, 9000].map(meters => snapped(one_hill(), meters * meter) / meter)
  expect places == [0, 1200, 1300, 4500]
}

test "a new thing goes in the widest gap" {
  expect emptiest_place(one_hill(), [4000 * meter, 1000 * meter, 90_000 * meter]) == 2500 * meter
  expect emptiest_place(one_hill(), [500 * meter]) == 2500 * meter
}
