test "a reader gets its own notices and its role's, once each and in order" {
  var notices = Notices()
  notices.post(:everyone(:courier), "too early")
  var ann = notices.reader(:courier, "ann"), namesake = notices.reader(:dispatcher, "ann")
  notices.post(:courier("bo"), "for bo")
  expect not ann.has_news(notices)

  notices.post(:courier("ann"), "one")
  notices.post(:everyone(:courier), "two")
  notices.post(:everyone(:dispatcher), "for the desk")
  notices.post(:courier("ann"), "three")
  expect ann.has_news(notices)
  expect ann.take_news(notices) == some(["one", "two", "three"])
  expect not ann.has_news(notices)
  expect namesake.take_news(notices) == some(["for the desk"])
}

test "only a reader whose own notice was dropped has fallen behind" {
  var notices = Notices()
  var ann = notices.reader(:courier, "ann"), bo = notices.reader(:courier, "bo")
  notices.post(:courier("ann"), "dropped")
  notices.post(:courier("bo"), "kept")
  for _ in 1..max_kept { notices.post(:courier("cy"), "filler") }

  expect ann.has_news(notices)
  expect ann.take_news(notices) is none
  expect bo.take_news(notices) == some(["kept"])
}
