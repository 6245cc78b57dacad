// The lines that clients are sent without asking. A change posts them along with its edits, so they
// go out in the order of the changes, and only once those are on disk. They aren't saved
// themselves, since a client that connects is told how things stand instead.
import server/store
import ./access { Role }
import ./messages
import ./names { Name, ParcelId }
import ./routes { Route, Stop }

// The latest `max_kept` notices are always kept. A burst of changes can post more than that before
// anyone can read them, so the rest get `time_to_read`. But a courier can cause any number of their
// own, and of warnings about them, so each courier only has room for `max_kept` of either.
const max_kept = 10_000
const time_to_read = 1m

// A connection holds a page of notices while its client reads them. It's full at either limit.
const max_page_size = 100
const max_page_bytes = 64 << 10

pub type Audience = everyone(Role) | courier(Name) | dispatchers_about(courier: Name)

fn Audience.key(self) -> Text {
  match self {
    :everyone(role) => role.name
    :courier(name) => "courier {name}"
    :dispatchers_about(_) => Role.dispatcher.name
  }
}

// A full route is 16 KB of text, and a device can report thousands of times a minute. So notices
// about a route share its stops, and are only written out when they're read.
type SharedStops = Frozen<List<Frozen<Stop>>>

type Content =
  | line(Text)
  | route(start: Route, stops: SharedStops)
  | warnings(courier: Name, stops: SharedStops, on_time: List<u8>, late: List<u8>)  // positions

fn Content.text(self) -> Text {
  match self {
    :line(line) => line
    :route(start, stops) =>
      messages.route(Route { ..start, stops: stops.map(stop => copy stop.value) })
    :warnings(courier, stops, on_time, late) => {
      ended = on_time.map(i => messages.on_time(stops[i].parcel))
      (ended + late.map(i => messages.late(stops[i].parcel, courier))).join("\n")
    }
  }
}

data Notice { audience: Text, content: Content, posted_at: Moment, about: Name? = none }
data NoticeIndexes { audience: store.Index<Text>, about: store.Index<Name> }

NoticeIndexes is store.Indexes<Int, Notice> {
  fn add_keys(edit self, _number: Int, notice: Notice) {
    @audience.add(notice.audience)
    if notice.about is some(courier) { @about.add(courier) }
  }
}

pub type Notices {
  recent: store.Table<Int, Notice, store.Unsaved, NoticeIndexes> = store.Table(),
  last_dropped: store.Table<Text, Int, store.Unsaved> = store.Table(),          // by audience
  latest_stops: store.Table<Name, SharedStops, store.Unsaved> = store.Table(),  // by courier
}

pub Notices is store.Tables

pub fn Notices.new() -> Notices { Notices {} }

pub fn Notices.latest(self) -> Int { @recent.all().reversed().limit(1).keys().first() else 0 }

pub fn Notices.post(edit self, store_time: Moment, audience: Audience, line: Str) {
  @add(store_time, audience, :line(line))
}

pub fn Notices.post_route(edit self, store_time: Moment, courier: Name, route: Route) {
  stops = @share(courier, route.stops)
  @add(store_time, :courier(courier), :route(Route { ..route, stops: [] }, stops))
}

// Ends some of the warnings about a route's deliveries, and starts others. They go as one notice,
// since every delivery in the firm may become late in the same second.
pub fn Notices.post_warnings(
  edit self,
  store_time: Moment,
  courier: Name,
  route: Route,
  on_time: [ParcelId],
  late: [ParcelId],
) {
  stops = @share(courier, route.stops)
  content = Content.warnings(courier, stops, positions(route, on_time), positions(route, late))
  @add(store_time, :dispatchers_about(courier), content)
}

fn positions(route: Route, ids: [ParcelId]) -> List<u8> {
  ids.map(id => {
    u8(route.stops.find_where(stop => stop.parcel == id) else panic("it's on the route"))
  })
}

// Returns these stops, with as much as possible shared with the courier's last notice.
fn Notices.share(edit self, courier: Name, stops: [Stop]) -> SharedStops {
  known = @latest_stops.get(courier) else Frozen.of(List<Frozen<Stop>>())
  if known.size == stops.size and every i in 0..stops.size { known[i].value == stops[i] } {
    return known
  }

  shared = Frozen.of(stops.map(stop => {
    known.first_where(other => other.value == stop) else Frozen.of(copy stop)
  }))

  @latest_stops.put(courier, shared)
  shared
}

fn Notices.add(edit self, store_time: Moment, audience: Audience, take content: Content) {
  key = audience.key()
  about: Name? = if audience is :dispatchers_about(courier) { courier } else { none }
  @recent.insert(@latest() + 1, Notice { audience: key, content, posted_at: store_time, about })
  if audience is :courier(_) and @recent.count_by(it => it.audience, key) > max_kept {
    @discard(@recent.all_with_key(it => it.audience, key).limit(1).keys()[0])
  }

  if about is some(courier) and @recent.count_by(it => it.about, courier) > max_kept {
    @discard(@recent.all_with_key(it => it.about, courier).limit(1).keys()[0])
  }

  // Two go for each that comes, so a burst is cleared away without one long change.
  for _ in 0..2 { @discard_oldest_if_expired(store_time) }
}

fn Notices.discard_oldest_if_expired(edit self, store_time: Moment) {
  if @recent.size() <= max_kept { return }
  (number, oldest) = @recent.all().limit(1).to_list()[0]

  // One from the future was posted before the clock was set back.
  if not (oldest.posted_at <= store_time < oldest.posted_at + time_to_read) { @discard(number) }
}

fn Notices.discard(edit self, number: Int) {
  notice = @recent.get(number) else panic("a notice is only discarded once")
  @recent.remove(number)

  // A warning may be dropped before older notices for the dispatchers are.
  @last_dropped.put(notice.audience, max(number, @last_dropped.get(notice.audience) else 0))
}

// One connection's place in the notices.
pub type Reader { audiences: List<Text>, pub readonly last_read: Int }

// Returns a Reader of what's posted from now on.
pub fn Notices.reader(self, role: Role, name: Name) -> Reader {
  var audiences: List<Text> = [Audience.everyone(role).key()]
  if role is :courier { audiences.push(Audience.courier(name).key()) }
  Reader { audiences, last_read: @latest() }
}

fn Reader.has_missed_any(self, notices: Notices) -> Bool {
  @audiences.any(key => notices.last_dropped.get(key) is some(number) and number > @last_read)
}

pub fn Reader.has_news(self, notices: Notices) -> Bool {
  @has_missed_any(notices) or @audiences.any(key => {
    notices.recent.all_with_key(it => it.audience, key).after(@last_read).limit(1).count() > 0
  })
}

// Returns the next page of new lines, or none if some were dropped before they were read.
pub fn Reader.take_news(edit self, notices: Notices) -> List<Text>? {
  claim if result is some(lines) { lines.size <= max_page_size }

  if @has_missed_any(notices) { return none }
  var news = @audiences.flat_map(key => {
    notices.recent
      .all_with_key(it => it.audience, key)
      .after(@last_read)
      .limit(max_page_size)
      .to_list()
  })

  news.sort_by(((number, _)) => number)
  var page = List<Text>(), bytes = 0
  for (number, notice) in news {
    text = notice.content.text()
    bytes += text.size
    page.push(text)
    if page.size == max_page_size or bytes >= max_page_bytes {
      @last_read = number
      return page
    }
  }

  @last_read = notices.latest()
  page
}
