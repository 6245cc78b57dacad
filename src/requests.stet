// Parses the lines that clients send.
import time
import ./names { Name, ParcelId, Place }
import ./parcels { Job, Window }
import ./rejection { Rejection }

pub type Request = query(Query) | submit(id: ParcelId, job: Job)

pub type Query = places | times(from: Place)

pub fn parse(line: [u8]) -> Request {
  text = line.utf8() else fail Rejection.unknown_command
  match text.words().list()[..] {
    ["PLACES"] => :query(:places)
    ["TIMES", from] => :query(:times(parse_name(from)))
    ["SUBMIT", id, pickup, destination, opens, closes] => :submit(parse_name(id), Job {
      pickup: parse_name(pickup),
      destination: parse_name(destination),
      window: parse_window(opens, closes),
    })
    ["PLACES" | "TIMES" | "SUBMIT", ..] => fail Rejection.bad_arguments
    else => fail Rejection.unknown_command
  }
}

fn parse_name(word: Str) -> Name { Name.of(word) else fail Rejection.bad_arguments }

fn parse_window(first: Str, last: Str) -> Window {
  opens = time.parse(first) else fail Rejection.bad_arguments
  closes = time.parse(last) else fail Rejection.bad_arguments
  if opens > closes { fail Rejection.bad_arguments }
  Window { opens, closes }
}
