// Starting and stopping the server. The other tests that run the real main are in scenes/.
import server/scenarios { checkpoint, send_sigterm, write_bytes }
import ./scenes/steps { flags, morning, send, sign_in, with_server }

with scenarios

test "a shutdown says goodbye to an idle client, and doesn't wait for it" {
  with_server(() => {
    _ = sign_in("desk")
    expect send("desk", "SUBMIT p1 mill park {morning}") == ["PARCEL p1 bidding", "OK"]
    since = checkpoint()
    send_sigterm()
    expect since.exit_codes() == [0]
    expect checkpoint().at - since.at < 1000
    expect write_bytes("desk", "", 1s).bytes() == "BYE shutting_down\n"
  })
}

test "the server doesn't start with bad travel times" {
  files: List<(Str, [u8])> = [("travel.csv", "from,to,seconds\na,b,1\na,b,2\n")]
  with_server(files: files, autostart: false, () => {
    since = checkpoint()
    _ = scenarios.run_command(flags.join(" "))
    expect since.exit_codes() == [2]
    expect since.was_logged("is given twice")
  })
}

test "the server doesn't start with a shared token, a bad name or a wait of 0s" {
  (couriers, flag) = each(
    ("ann:token-that-is-for-desk", ""),
    ("ann b:token-that-is-for-ann", ""),
    ("ann:token-that-is-for-ann", " --confirm-time 0s"),
  )
  with_server(["COURIERS={couriers}"], autostart: false, () => {
    since = checkpoint()
    _ = scenarios.run_command(flags.join(" ") + flag)
    expect since.exit_codes() == [2]
  })
}

test "no mistake in the accounts puts a token in the log" {
  secret = "c2VjcmV0/dG9rZW4+dG9rZW4="
  mistaken = each(
    "TOKEN:ann",
    `{"ann":"TOKEN"}`,
    "TOKEN",
    "ann=TOKEN",
    "ann: TOKEN",
    "ann TOKEN:bo",
    "ann b:TOKEN",
    "ann:TOKEN,bo:TOKEN",
    "ann:TOKEN,bo:token-that-is-for-cy",
    `{"TOKEN":"ann"`,
  ).replace("TOKEN", secret)

  (variable, other) = each(("COURIERS", "DISPATCHERS"), ("DISPATCHERS", "COURIERS"))
  with_server(
    ["{variable}={mistaken}", "{other}=cy:token-that-is-for-cy"],
    autostart: false,
    () => {
      since = checkpoint()
      _ = scenarios.run_command(flags.join(" "))
      expect since.exit_codes() == [2]
      expect since.places_reached(secret).is_empty()
      expect since.places_reached("token-that-is-for-cy").is_empty()
    },
  )
}
