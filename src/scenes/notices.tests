// Who is sent a notice, and when.
import server/scenarios { write_bytes }
import ./steps {
  morning, receive, reconnect, run_auction, send, sign_everyone_in, sign_in, with_server,
}

with scenarios

test "a route goes to each of its courier's connections, and to nobody else" {
  with_server(() => {
    sign_everyone_in()
    expect send("tablet", "HELLO courier token-that-is-for-ann") == ["OK ann"]
    expect send("ann", "AT depot") == ["ROUTE 1 depot", "OK"]
    expect receive("tablet") == ["ROUTE 1 depot"]
    expect receive("bo").is_empty() and receive("desk").is_empty()
    expect reconnect("ann") == ["ROUTE 1 depot", "OK ann"]
  })
}

test "all of a request's notices come before its reply, even if they fill several pages" {
  with_server(() => {
    _ = sign_in("desk")
    _ = sign_in("ann")
    _ = send("ann", "AT depot")
    ids = List.filled_by(120, i => "p{i}")
    _ = send("desk", ids.map(id => "SUBMIT {id} mill park {morning}").join("\n"))
    _ = send("ann", ids.map(id => "BID {id} 1 600 0 0").join("\n"))
    scenarios.wait(1s)
    _ = receive("ann")

    voids = ids.sorted().map(id => "VOID {id}")
    expect send("ann", "AT mill") == ["ROUTE 2 mill"] + voids + ["OK"]
  })
}

test "a notice doesn't wait for the requests that are queued on its connection" {
  with_server(() => {
    _ = sign_in("ann")
    scenarios.set_disk_fault(:slow(500ms))
    expect send("ann", "AT mill\nAT park\nAT quay\nAT depot").first() == "ROUTE 1 mill"
  })
}

test "a change that can't be saved is announced to nobody, and can be sent again" {
  with_server(() => {
    run_auction()
    scenarios.set_disk_fault(:full)
    expect send("bo", "CONFIRM p1 1") == ["ERR try_again"]
    expect receive("desk").is_empty()

    scenarios.set_disk_fault(:ok)
    expect send("bo", "CONFIRM p1 1").last() == "OK"
    expect receive("desk") == ["PARCEL p1 assigned bo"]
  })
}

test "a connection that stops reading holds nobody up, and is dropped once it has missed a notice" {
  set_time_limit(120s)
  with_server(() => {
    _ = sign_in("ann")
    _ = send("tablet", "HELLO courier token-that-is-for-ann")
    for _ in 0..26 {
      replies = write_bytes("ann", "AT mill\nAT park\n".repeat(250), 5s).bytes().utf8_lossy()
      expect replies.count("OK\n") == 500
    }

    backlog = write_bytes("tablet", "", 1s)
    expect backlog.bytes().ends_with("\nBYE too_slow\n") and backlog.is_closed()
    expect reconnect("ann") == ["ROUTE 13000 park", "OK ann"]
  })
}
