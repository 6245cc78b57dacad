const header = "from,to,seconds\n"

test "a row covers the way back, unless that has a row of its own" {
  travel = parse("{header}a,b,5\nb,c,7\nc,b,9\nc,c,0\n")
  expect travel.places() == ["a", "b", "c"]
  expect travel.between("a", "b") == 5 and travel.between("b", "a") == 5
  expect travel.between("b", "c") == 7 and travel.between("c", "b") == 9
  expect travel.between("a", "a") == 0
}

test "no time is made up for a pair that has no row" {
  travel = parse("{header}a,b,5\nb,c,7\n")
  expect travel.between("a", "c") is none
  expect travel.between("x", "a") is none
}

test "a table that contradicts itself is refused" {
  expect parse("{header}a,b,5\na,b,6\n") fails InvalidLeg.repeated("a", "b")
  expect parse("{header}a,a,5\n") fails InvalidLeg.not_zero("a")
}

test "a bad time or name is refused" {
  expect parse("{header}{each("a,b,-1", "a,b,1000001", "a,b,soon", "a b,c,1", "a,,1")}\n") fails _
}
