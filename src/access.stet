// Who is on the other end of a connection. Only `sign_in` can make a Caller.
import net
import server/auth_throttle
import server/config
import ./names { Name }
import ./rejection { Rejection }

pub type Role = courier | dispatcher

pub type Caller { pub readonly role: Role, pub readonly name: Name }

pub type Accounts { couriers: config.Tokens, dispatchers: config.Tokens }

// Each variable holds NAME:TOKEN pairs, with commas between them.
pub fn accounts_from_env() -> Accounts {
  couriers = read_tokens("COURIERS")
  dispatchers = read_tokens("DISPATCHERS")
  if couriers.overlaps(dispatchers) {
    fail config.exit_error(2, "COURIERS and DISPATCHERS can't share a token")
  }

  Accounts { couriers, dispatchers }
}

fn read_tokens(variable: Literal) -> config.Tokens {
  tokens = config.tokens_from_env(variable)

  // A bad name isn't quoted, since it may be a token that was written in the wrong place.
  if tokens.names().any(name => Name.of(name) is none) {
    fail config.exit_error(2, "a name in {variable} isn't 1 to 64 letters, digits, -, _ and .")
  }

  tokens
}

pub fn Accounts.sign_in(self, socket: net.Conn, role: Role, token: Str) -> Caller {
  // The caller is whoever has this token, among those in this role.
  claim if succeeds {
    result.role == role and any auth_throttle.verify_token_text(_, sent, known) returned outcome {
      sent == token
        and identical(known, if role is :courier { @couriers } else { @dispatchers })
        and outcome is :valid(name)
        and name == result.name
    }
  }

  tokens = match role {
    :courier => @couriers
    :dispatcher => @dispatchers
  }

  match auth_throttle.verify_token_text(socket, token, tokens) {
    :valid(name) => Caller { role, name: Name.of(name) else panic("names are checked at startup") }
    :invalid => fail Rejection.bad_token
    :try_later => fail Rejection.try_again
  }
}
