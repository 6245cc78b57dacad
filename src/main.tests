// These tests run the real main on a simulated network, disk and clock, which starts just after
// 09:00 on 2027-03-01.
import server/scenarios { checkpoint, power_loss, send_sigterm, start, write_bytes }

with scenarios

const morning = "2027-03-01T09:00:00.000Z 2027-03-01T12:00:00.000Z"

const travel_csv: [u8] = embed "../sample/travel.csv"
const settings: List<Str> = ["--listen", "127.0.0.1:8090", "--travel", "travel.csv"]

fn with_server(scene: fn()) {
  scenarios.run(main, settings: settings, files: [("travel.csv", travel_csv)], scene)
}

// Sends a request on the named connection, which stays open, and returns the lines that arrive.
fn send(connection: Str, request: Str) -> List<Text> {
  received = write_bytes(connection, "{request}\n", 1s).bytes().utf8_lossy()
  received.lines().map(line => copy line)
}

test "a submitted parcel survives a power failure, and can be submitted again" {
  with_server(() => {
    expect send("before", "SUBMIT p1 mill park {morning}") == ["OK"]
    power_loss()
    start([])
    expect send("after", "SUBMIT p1 mill quay {morning}") == ["ERR id_in_use"]
    expect send("after", "SUBMIT p1 mill park {morning}") == ["OK"]
  })
}

test "a line that isn't a command closes the connection, and bad arguments don't" {
  with_server(() => {
    expect send("desk", "SUBMIT p1") == ["ERR bad_arguments"]
    reply = write_bytes("desk", "EHLO there\nSUBMIT p1 mill park {morning}\n", 1s)
    expect reply.bytes() == "ERR unknown_command\n"
    expect reply.is_closed()
  })
}

test "a shutdown says goodbye to an idle client, and doesn't wait for it" {
  with_server(() => {
    expect send("desk", "SUBMIT p1 mill park {morning}") == ["OK"]
    since = checkpoint()
    send_sigterm()
    expect since.exit_codes() == [0]
    expect checkpoint().at - since.at < 1000
    expect write_bytes("desk", "", 1s).bytes() == "BYE shutting_down\n"
  })
}

test "a client can fetch the travel times, and can only use their places" {
  with_server(() => {
    expect send("desk", "PLACES") == ["OK depot mill park quay"]
    expect send("desk", "TIMES quay") == ["OK depot=1000 mill=600 park=300 quay=0"]
    expect send("desk", "TIMES moon") == ["ERR unknown_place"]
    expect send("desk", "SUBMIT p1 moon park {morning}") == ["ERR unknown_place"]
    expect send("desk", "SUBMIT p1 mill moon {morning}") == ["ERR unknown_place"]
  })
}

test "the server doesn't start with bad travel times" {
  files: List<(Str, [u8])> = [("travel.csv", "from,to,seconds\na,b,1\na,b,2\n")]
  scenarios.run(main, autostart: false, files: files, () => {
    since = checkpoint()
    _ = scenarios.run_command(settings.join(" "))
    expect since.exit_codes() == [2]
    expect since.was_logged("is given twice")
  })
}
