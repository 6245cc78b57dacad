// Parses the lines that clients send.
import time
import ./access { Role }
import ./bids { Bid }
import ./names { Name, ParcelId, Place }
import ./parcels { Job, Window }
import ./rejection { Rejection }
import ./routes { Placement }

pub data Hello { role: Role, token: Text }

pub type Request = ping | query(Query) | dispatcher(DispatcherCommand) | courier(CourierCommand)

pub type DispatcherCommand =
  | submit(id: ParcelId, job: Job)
  | retry(ParcelId)
  | cancel(ParcelId)
  | recall(id: ParcelId, courier: Name, place: Place?)
  | reschedule(id: ParcelId, window: Window)

pub type CourierCommand =
  | report(report: Report, number: ReportNumber?)
  | bid(id: ParcelId, bid: Bid)
  | confirm(id: ParcelId, offer: Int)
  | decline(id: ParcelId, offer: Int)

pub type Report = arrive(Place) | set_off(Place) | collect(ParcelId) | deliver(ParcelId)

pub type ReportNumber = Int where 1 <= it <= 1_000_000_000_000_000_000

pub type Query = places | times(from: Place) | status(ParcelId) | route(courier: Name)

pub fn parse_hello(line: [u8]) -> Hello {
  text = line.utf8() else fail Rejection.sign_in_first
  ["HELLO", role, token] = text.words().list()[..] else fail Rejection.sign_in_first
  Hello { role: Role.from_name(role) else fail Rejection.bad_arguments, token }
}

pub fn parse(line: [u8]) -> Request {
  text = line.utf8() else fail Rejection.unknown_command
  words = text.words().list()
  match words[..] {
    ["PING"] => :ping
    ["PLACES"] => :query(:places)
    ["TIMES", from] => :query(:times(parse_name(from)))
    ["STATUS", id] => :query(:status(parse_name(id)))
    ["WHERE", courier] => :query(:route(parse_name(courier)))
    ["SUBMIT", id, pickup, destination, opens, closes] => {
      window = parse_window(opens, closes)
      job = Job { pickup: parse_name(pickup), destination: parse_name(destination), window }
      :dispatcher(:submit(parse_name(id), job))
    }
    ["RETRY", id] => :dispatcher(:retry(parse_name(id)))
    ["CANCEL", id] => :dispatcher(:cancel(parse_name(id)))
    ["RECALL", id, courier] => :dispatcher(:recall(parse_name(id), parse_name(courier), none))
    ["RECALL", id, courier, place] =>
      :dispatcher(:recall(parse_name(id), parse_name(courier), parse_name(place)))
    ["RESCHEDULE", id, opens, closes] =>
      :dispatcher(:reschedule(parse_name(id), parse_window(opens, closes)))
    ["AT", place, ..] => with_number(:arrive(parse_name(place)), words[2..])
    ["GOING", place, ..] => with_number(:set_off(parse_name(place)), words[2..])
    ["BID", id, version, cost, pickup, delivery] => :courier(:bid(parse_name(id), Bid {
      route_version: parse_number(version),
      cost: parse_number(cost),
      placement: parse_placement(pickup, delivery),
    }))
    ["CONFIRM", id, offer] => :courier(:confirm(parse_name(id), parse_number(offer)))
    ["DECLINE", id, offer] => :courier(:decline(parse_name(id), parse_number(offer)))
    ["COLLECTED", id, ..] => with_number(:collect(parse_name(id)), words[2..])
    ["DELIVERED", id, ..] => with_number(:deliver(parse_name(id)), words[2..])
    [word, ..] if is_command(word) => fail Rejection.bad_arguments
    else => fail Rejection.unknown_command
  }
}

// A report may end with a number.
fn with_number(report: Report, rest: [Str]) -> Request {
  number: ReportNumber? = match rest {
    [] => none
    [word] => some(ReportNumber.of(parse_number(word)) else fail Rejection.bad_arguments)
    else => fail Rejection.bad_arguments
  }

  :courier(:report(report, number))
}

fn is_command(word: Str) -> Bool {
  word is "PING" | "PLACES" | "TIMES" | "SUBMIT" | "AT" | "GOING" | "BID" | "CONFIRM" | "DECLINE"
    | "COLLECTED" | "DELIVERED" | "RETRY" | "CANCEL" | "RECALL" | "RESCHEDULE" | "STATUS" | "WHERE"
}

fn parse_name(word: Str) -> Name { Name.of(word) else fail Rejection.bad_arguments }

fn parse_number(word: Str) -> Int { word.to_int() else fail Rejection.bad_arguments }

fn parse_placement(first: Str, second: Str) -> Placement {
  pickup = Size.of(parse_number(first)) else fail Rejection.bad_arguments
  delivery = Size.of(parse_number(second)) else fail Rejection.bad_arguments
  if pickup > delivery { fail Rejection.bad_arguments }
  Placement { pickup, delivery }
}

fn parse_window(first: Str, last: Str) -> Window {
  opens = time.parse(first) else fail Rejection.bad_arguments
  closes = time.parse(last) else fail Rejection.bad_arguments
  if opens > closes { fail Rejection.bad_arguments }
  Window { opens, closes }
}
