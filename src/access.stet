// Who a token belongs to.
import server/auth
import server/config
import ./birth { Code }

pub type Caller = office(Code) | registrar(Code)

pub fn Caller.code(self) -> Code {
  match self {
    :office(code) | :registrar(code) => code
  }
}

pub type Staff { offices: config.Tokens, registrars: config.Tokens }

pub fn Staff.from_env() -> Staff {
  offices = config.tokens_from_env("OFFICES")
  registrars = config.tokens_from_env("REGISTRARS")
  if offices.overlaps(registrars) {
    fail config.invalid("REGISTRARS", "an office has one of its tokens")
  }

  if not has_valid_names(offices) { fail config.invalid("OFFICES", "a name isn't a code") }
  if not has_valid_names(registrars) { fail config.invalid("REGISTRARS", "a name isn't a code") }
  Staff { offices, registrars }
}

fn has_valid_names(tokens: config.Tokens) -> Bool {
  tokens.names().all(name => Code.of(name) is not none)
}

pub fn Staff.identify(self, token: Str) -> Caller? {
  if owner(@offices, token) is some(name) { return :office(name) }
  :registrar(try owner(@registrars, token))
}

fn owner(tokens: config.Tokens, token: Str) -> Code? {
  verified = try auth.verify_token_text(token, tokens)
  Code.of(verified.subject) else panic("the names were checked at startup")
}
