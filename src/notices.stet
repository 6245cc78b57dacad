// The lines that clients are sent without asking. A change posts them along with its edits, so they
// go out in the order of the changes, and only once those are on disk. They aren't saved
// themselves, since a client that connects is told how things stand instead.
import server/store
import ./access { Role }
import ./names { Name }

// The latest `max_kept` notices are always kept. A burst of changes can post more than that before
// anyone can read them, so the rest get `time_to_read`. But a courier can cause any number of their
// own, and of warnings about them, so each courier only has room for `max_kept` of either.
const max_kept = 10_000
const time_to_read = 1m

const max_page_size = 100  // how many notices a connection holds while its client reads them

pub type Audience = everyone(Role) | courier(Name) | dispatchers_about(courier: Name)

fn Audience.key(self) -> Text {
  match self {
    :everyone(role) => role.name
    :courier(name) => "courier {name}"
    :dispatchers_about(_) => Role.dispatcher.name
  }
}

data Notice { audience: Text, line: Text, posted_at: Moment, about: Name? = none }
data NoticeIndexes { audience: store.Index<Text>, about: store.Index<Name> }

NoticeIndexes is store.Indexes<Int, Notice> {
  fn add_keys(edit self, _number: Int, notice: Notice) {
    @audience.add(notice.audience)
    if notice.about is some(courier) { @about.add(courier) }
  }
}

pub type Notices {
  recent: store.Table<Int, Notice, store.Unsaved, NoticeIndexes> = store.Table(),
  last_dropped: store.Table<Text, Int, store.Unsaved> = store.Table(),  // by audience
}

pub Notices is store.Tables

pub fn Notices.new() -> Notices { Notices {} }

pub fn Notices.latest(self) -> Int { @recent.all().reversed().limit(1).keys().first() else 0 }

pub fn Notices.post(edit self, now: Moment, audience: Audience, line: Str) {
  key = audience.key()
  about: Name? = if audience is :dispatchers_about(courier) { courier } else { none }
  @recent.insert(@latest() + 1, Notice { audience: key, line, posted_at: now, about })
  if audience is :courier(_) and @recent.count_by(it => it.audience, key) > max_kept {
    @discard(@recent.all_with_key(it => it.audience, key).limit(1).keys()[0])
  }

  if about is some(courier) and @recent.count_by(it => it.about, courier) > max_kept {
    @discard(@recent.all_with_key(it => it.about, courier).limit(1).keys()[0])
  }

  // Two go for each that comes, so a burst is cleared away without one long change.
  for _ in 0..2 { @discard_oldest_if_expired(now) }
}

fn Notices.discard_oldest_if_expired(edit self, now: Moment) {
  if @recent.size() <= max_kept { return }
  (number, oldest) = @recent.all().limit(1).to_list()[0]

  // One from the future was posted before the clock was set back.
  if not (oldest.posted_at <= now < oldest.posted_at + time_to_read) { @discard(number) }
}

fn Notices.discard(edit self, number: Int) {
  notice = @recent.get(number) else panic("a notice is only discarded once")
  @recent.remove(number)

  // A warning may be dropped before older notices for the dispatchers are.
  @last_dropped.put(notice.audience, max(number, @last_dropped.get(notice.audience) else 0))
}

// One connection's place in the notices.
pub type Reader { audiences: List<Text>, pub readonly last_read: Int }

// Returns a Reader of what's posted from now on.
pub fn Notices.reader(self, role: Role, name: Name) -> Reader {
  var audiences: List<Text> = [Audience.everyone(role).key()]
  if role is :courier { audiences.push(Audience.courier(name).key()) }
  Reader { audiences, last_read: @latest() }
}

fn Reader.has_missed_any(self, notices: Notices) -> Bool {
  @audiences.any(key => notices.last_dropped.get(key) is some(number) and number > @last_read)
}

pub fn Reader.has_news(self, notices: Notices) -> Bool {
  @has_missed_any(notices) or @audiences.any(key => {
    notices.recent.all_with_key(it => it.audience, key).after(@last_read).limit(1).count() > 0
  })
}

// Returns the next page of new lines, or none if some were dropped before they were read.
pub fn Reader.take_news(edit self, notices: Notices) -> List<Text>? {
  claim if result is some(lines) { lines.size <= max_page_size }

  if @has_missed_any(notices) { return none }
  var news = @audiences.flat_map(key => {
    notices.recent
      .all_with_key(it => it.audience, key)
      .after(@last_read)
      .limit(max_page_size)
      .to_list()
  })

  news.sort_by(((number, _)) => number)
  news.truncate(max_page_size)
  @last_read = if news.size < max_page_size { notices.latest() } else { news[news.size - 1].0 }
  news.map(((_, notice)) => copy notice.line)
}
