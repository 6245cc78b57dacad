import ./commands
import ./firm { Firm, with_auction, with_bids }

test "a deadline that's handled before its time changes nothing" {
  var firm = with_auction()
  firm.play(["bo: BID p1 1 300 0 0"])
  firm.wait(each(9_999ms, 24_999ms))
  firm.skip_news()
  handle_due(edit firm.state, firm.setup, firm.now(), "p1")
  expect firm.news("desk").is_empty() and firm.news("bo").is_empty()
}

test "a finished parcel is forgotten after 30 days, and an unfinished one never is" {
  var firm = with_bids()
  firm.play(["bo: CONFIRM p1 1", "bo: COLLECTED p1", "bo: DELIVERED p1"])
  for id in ["p2", "p3"] { firm.play(["desk: SUBMIT {id} mill park 09:00:00 12:00:00"]) }
  firm.play(["desk: CANCEL p2"])

  firm.wait(30 * 24h - 1ms)
  expect firm.state.parcels.all().keys() == ["p1", "p2", "p3"]
  firm.wait(1ms)
  expect firm.state.parcels.all().keys() == ["p3"]
  expect firm.send("desk", "RETRY p3") == "ERR misses_window"
}

// ## Notices that are held up

// Bo has bid on p1, whose bidding ends at 09:00:10, but its notice hasn't been noted as sent.
fn with_unsent_auction() -> Firm {
  var firm = Firm()
  firm.play(["bo: AT mill", "desk: SUBMIT p1 mill park 09:00:00 12:00:00", "bo: BID p1 1 300 0 0"])
  firm.state.unsent.put("p1", firm.state.notices.latest())
  firm.skip_news()
  firm
}

fn news_if_sent_after(delay: Duration) -> Text {
  var firm = with_unsent_auction()
  firm.time += delay
  firm.note_notices_sent()
  firm.news("ann").join(",")
}

test news_if_sent_after {
  0s     => ""
  1500ms => ""
  1501ms => "AUCTION p1 mill park 09:00:00 12:00:00 09:00:11.501Z"
  1h     => "AUCTION p1 mill park 09:00:00 12:00:00 10:00:10"
}

test "a notice that's posted after the last one that was sent is still waited for" {
  var firm = with_unsent_auction()
  note_sent(edit firm.state, firm.setup, firm.now(), firm.state.notices.latest() - 1)
  expect firm.state.unsent.has("p1")
}

test "an extension keeps the bids and the offer's number, and isn't a reopening" {
  var firm = with_unsent_auction()
  firm.wait(10s)
  expect firm.news("bo") == ["AUCTION p1 mill park 09:00:00 12:00:00 09:00:20"]

  firm.time += 10s
  _ = commands.apply(edit firm.state, firm.setup, firm.now(), :deadline("p1"))
  firm.wait(15s)
  offer = "OFFER p1 1 mill park 09:00:00 12:00:00 1 300 0 0"
  expect firm.news("bo") == ["{offer} 09:00:35", "{offer} 09:00:50"]
  expect firm.news("desk") == ["PARCEL p1 offered bo"]
  expect firm.state.parcel("p1").times_reopened == 0
}
