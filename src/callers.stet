// Who a client is. The tokens file gives each name one role.
import net
import server/auth_throttle
import server/config
import ./names { CarrierName }
import ./rejection { Rejection }

const shop_role = 1
const connector_role = 2
const staff_role = 3

pub type Role = shop | connector(CarrierName) | staff
pub data Caller { name: Text, role: Role }

pub type Callers { tokens: config.Tokens, roles: Map<Text, Role> }

pub fn Callers.load(file: Path) -> Callers {
  tokens = config.tokens_from_file(file)
  var roles = Map<Text, Role>()
  for number in [shop_role, connector_role, staff_role] {
    for name in tokens.names_with(number) {
      if roles.get(name) is some(role) and role != role_of(name, number) {
        fail config.invalid("--tokens", "{name} has two roles")
      }

      roles[name] = role_of(name, number)
    }
  }

  for name in tokens.names() {
    if not roles.has(name) {
      fail config.invalid("--tokens", "the role of {name} isn't 1, 2 or 3")
    }
  }

  Callers { tokens, roles }
}

fn role_of(name: Str, number: Int) -> Role {
  if number == shop_role { return :shop }
  if number == staff_role { return :staff }

  (prefix, rest) = name.cut('/')
  if rest is not none and CarrierName.of(prefix) is some(carrier) { return :connector(carrier) }
  fail config.invalid("--tokens", "the connector {name} has to be named CARRIER/NAME")
}

pub fn Callers.sign_in(self, socket: net.Conn, token: Str) -> Caller {
  match auth_throttle.verify_token_text(socket, token, @tokens) {
    :valid(name) => Caller { name, role: @roles.get(name) else panic("load gave each name a role") }
    :invalid => fail Rejection.denied
    :try_later => fail Rejection.throttled
  }
}
