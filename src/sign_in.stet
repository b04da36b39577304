// Staff sign in with a token from the settings, and parties with the key that staff issued them.
import codec
import server/auth
import server/config
import server/http
import ./ids { Id }
import ./state { database }

pub const staff_role = 1
pub const party_role = 0

// Without this, a party that had a staff member's name would be sent their stored responses.
const party_prefix = "party:"

pub fn caller_id(party: Str) -> Text { "{party_prefix}{party}" }

pub fn identify(staff: config.Tokens, request: http.SignInRequest) -> auth.SignIn<Text> {
  if auth.verify_token(request.bearer(), staff) is some(verified) {
    return auth.by_proof(verified, staff_role)
  }

  auth.by_hash(request.bearer(), hash => {
    (id, _) = database.state().parties.find(it => it.key_hash, codec.hex(hash)) else return :unknown
    :found(caller_id(id), party_role)
  })
}

// Returns none if the caller isn't a party.
pub fn party_id(caller: http.SignedIn<Text>) -> Id? {
  claim if caller.role >= 1 { result is none }
  claim if result is some(party) { caller.id == "party:" + party }

  if caller.role >= staff_role { return none }
  Id.of(try caller.id.strip_prefix(party_prefix))
}
