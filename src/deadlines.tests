import ./commands
import ./firm { Firm }

// Bo has bid on p1, whose bidding ends at 09:00:10, but its notice hasn't been noted as sent.
fn with_unsent_auction() -> Firm {
  var firm = Firm()
  firm.play(["bo: AT mill", "desk: SUBMIT p1 mill park 09:00:00 12:00:00", "bo: BID p1 1 300 0 0"])
  firm.state.unsent.put("p1", firm.state.notices.latest())
  firm.skip_news()
  firm
}

fn news_if_sent_after(delay: Duration) -> Text {
  var firm = with_unsent_auction()
  firm.time += delay
  firm.note_notices_sent()
  firm.news("ann").join(",")
}

test news_if_sent_after {
  0s     => ""
  1500ms => ""
  1501ms => "AUCTION p1 mill park 09:00:00 12:00:00 09:00:11.501Z"
  1h     => "AUCTION p1 mill park 09:00:00 12:00:00 10:00:10"
}

test "a notice that's posted after the last one that was sent is still waited for" {
  var firm = with_unsent_auction()
  note_sent(edit firm.state, firm.setup, firm.now(), firm.state.notices.latest() - 1)
  expect firm.state.unsent.has("p1")
}

test "an extension keeps the bids and the offer's number, and isn't a reopening" {
  var firm = with_unsent_auction()
  firm.wait(10s)
  expect firm.news("bo") == ["AUCTION p1 mill park 09:00:00 12:00:00 09:00:20"]

  firm.time += 10s
  _ = commands.apply(edit firm.state, firm.setup, firm.now(), :deadline("p1"))
  firm.wait(15s)
  offer = "OFFER p1 1 mill park 09:00:00 12:00:00 1 300 0 0"
  expect firm.news("bo") == ["{offer} 09:00:35", "{offer} 09:00:50"]
  expect firm.news("desk") == ["PARCEL p1 offered bo"]
  expect firm.state.parcel("p1").times_reopened == 0
}
