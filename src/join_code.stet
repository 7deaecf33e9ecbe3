// The code that someone has to send to sign up, if the operator has set one.
import error
import settings { Secret }
import sha256
import system
import server/account
import server/http { Request }
import server/rate

// This is for each client's address, which a whole office may share.
const wrong_guesses = rate.Rate { name: "join_code_guesses", n: 1, per: 1m, burst: 20 }

pub type JoinCode { secret: Secret? }

pub fn from_settings() -> JoinCode {
  // `settings.secret` takes an empty value for an unset one, which would leave sign-up open.
  value = Env.get("JOIN_CODE") else return JoinCode { secret: none }
  if value == "" { fail settings.invalid("JOIN_CODE", "can't be empty") }
  JoinCode { secret: Secret.of(value) }
}

// Fails with 403 or 429 unless the request may make an account.
pub fn JoinCode.check(self, request: Request) {
  claim if succeeds and @secret is some(code) {
    any account.text_in(_, field) returned text { field == "code" and text == code.expose() }
  }

  secret = @secret else return
  sent = account.text_in(request, "code") catch _ { fail bad_code() }

  client = "{request.source()}"
  guess =
    rate.try_charge(wrong_guesses, client, 1) else fail rate.over_limit_error(wrong_guesses, client)
  if not sha256.constant_time_eq(sent, secret.expose()) {
    rate.commit(take guess)
    fail bad_code()
  }

  rate.refund(wrong_guesses, take guess)
}

fn bad_code() -> error.Error {
  error.forbidden("the join code is missing or wrong", code: "bad_join_code")
}
