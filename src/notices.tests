import ./fixtures { at }

test "a reader gets its own notices and its role's, once each and in order" {
  var notices = Notices()
  notices.post(at(0), :everyone(:courier), "too early")
  var ann = notices.reader(:courier, "ann"), namesake = notices.reader(:dispatcher, "ann")
  notices.post(at(0), :courier("bo"), "for bo")
  expect not ann.has_news(notices)

  notices.post(at(0), :courier("ann"), "one")
  notices.post(at(0), :everyone(:courier), "two")
  notices.post(at(0), :everyone(:dispatcher), "for the desk")
  notices.post(at(0), :courier("ann"), "three")
  expect ann.has_news(notices)
  expect ann.take_news(notices) == some(["one", "two", "three"])
  expect not ann.has_news(notices)
  expect namesake.take_news(notices) == some(["for the desk"])
}

test "only a reader whose own notice was dropped has fallen behind" {
  var notices = Notices()
  var ann = notices.reader(:courier, "ann"), bo = notices.reader(:courier, "bo")
  notices.post(at(0), :courier("ann"), "dropped")
  notices.post(at(0), :courier("bo"), "kept")
  later = each(at(60), at(-1))
  for _ in 1..max_kept { notices.post(later, :courier("cy"), "filler") }

  expect ann.has_news(notices)
  expect ann.take_news(notices) is none
  expect bo.take_news(notices) == some(["kept"])
}

test "the room that a burst took is given back once it has had its time" {
  var notices = Notices()
  for _ in 0..2 * max_kept { notices.post(at(0), :everyone(:courier), "burst") }
  for _ in 0..max_kept { notices.post(at(60), :everyone(:dispatcher), "later") }
  expect notices.recent.size() == max_kept
}

test "one courier's warnings only take so much room, and push out no other notice" {
  var notices = Notices()
  var behind = notices.reader(:dispatcher, "desk"), ann = notices.reader(:courier, "ann")
  notices.post(at(0), :courier("ann"), "for ann")
  notices.post(at(0), :dispatchers_about("bo"), "about bo")
  for _ in 0..max_kept { notices.post(at(0), :dispatchers_about("ann"), "about ann") }
  expect behind.take_news(notices)?.first() == "about bo"

  var current = notices.reader(:dispatcher, "desk")
  for _ in 0..max_kept { notices.post(at(0), :dispatchers_about("ann"), "more") }
  expect notices.recent.size() == max_kept + 2
  expect behind.take_news(notices) is none
  expect current.take_news(notices)?.first() == "more"
  expect ann.take_news(notices) == some(["for ann"])
}

test "a dispatcher who has missed a warning stays behind when an older notice is dropped" {
  var notices = Notices()
  notices.post(at(0), :everyone(:dispatcher), "read")
  var desk = notices.reader(:dispatcher, "desk")
  for _ in 0..=max_kept { notices.post(at(30), :dispatchers_about("ann"), "unread") }
  notices.post(at(60), :courier("bo"), "pushes the first one out")
  expect not notices.recent.has(1) and desk.take_news(notices) is none
}

test "a page of long notices is cut short, and the next one goes on from there" {
  var notices = Notices()
  var ann = notices.reader(:courier, "ann")
  lines = ["a", "b", "c"].map(letter => letter.repeat(max_page_bytes / 2))
  for line in lines { notices.post(at(0), :courier("ann"), line) }
  expect ann.take_news(notices) == some(copy lines[..2])
  expect ann.take_news(notices) == some(copy lines[2..])
}

// ## Against a plain list for each client

type Client = desk | ann | bo
type Step = post(to: Client, count: Count) | announce(count: Count) | read(Client)
type Steps = List<Step> where it.size <= 6

table Count | size: Int {
  one       | 1
  several   | 250
  burst     | max_kept + 1
}

fn Client.role(self) -> Role {
  if self is :desk { :dispatcher } else { :courier }
}

// What a client has been sent since it last read, and how much of that was for one courier alone.
data Unread { lines: List<Text> = [], own_count: Int = 0 }

data Office {
  notices: Notices = Notices(),
  readers: List<Reader> = [],  // by Client
  unread: List<Unread> = [],   // by Client
  posted: Int = 0,
}

fn Office.post(edit self, audience: Audience, clients: [Client], count: Count) {
  for _ in 0..count.size {
    @posted += 1

    // The first notice is then as old as it can be without having had its minute.
    store_time = if @posted == 1 { at(0) } else { at(60) - 1ms }
    @notices.post(store_time, audience, "{@posted}")
    for client in clients {
      edit unread = @unread[Int(client)]
      unread.lines.push("{@posted}")
      if audience is :courier(_) { unread.own_count += 1 }
    }
  }
}

fn Office.expect_news(edit self, client: Client) {
  unread = replace(edit @unread[Int(client)], Unread {})
  edit reader = @readers[Int(client)]
  expect reader.has_news(@notices) == not unread.lines.is_empty()

  if unread.own_count > max_kept {
    expect reader.take_news(@notices) is none
    reader = @notices.reader(client.role(), client.name)
    return
  }

  for page in unread.lines.chunks(max_page_size) {
    expect reader.take_news(@notices) == some(copy page)
  }

  expect reader.take_news(@notices) == some([]) and reader.last_read == @notices.latest()
}

test "a client gets all of its notices, however many others are posted" (steps: Steps) {
  var office = Office {}
  office.readers = Client.all.map(client => office.notices.reader(client.role(), client.name))
  office.unread = Client.all.map(_ => Unread {})
  for step in steps {
    match step {
      :post(:desk, count) => office.post(:everyone(:dispatcher), [:desk], count)
      :post(courier, count) => office.post(:courier(courier.name), [courier], count)
      :announce(count) => office.post(:everyone(:courier), [:ann, :bo], count)
      :read(client) => office.expect_news(client)
    }
  }

  for client in Client.all { office.expect_news(client) }
}
