import ./fixtures { at }

test "the wall time is the store's, unless the clock has been set back" {
  expect Now(at(60), at(60) + 3ms).wall_time == at(60)
  expect Now(at(60), at(10) + 1500us).wall_time == at(10) + 1ms
  expect Now(at(60), at(10)).store_time == at(60)
}
