// Staff register parties, and issue the keys that they sign in with.
import codec
import error
import json { Json }
import server/auth
import server/http { Request, Response, SignedIn, Staff }
import server/verbs { Verbs }
import ../ids { CarrierCode, Id }
import ../party { Kind, Party }
import ../query
import ../refusal
import ../room
import ../sign_in
import ../state { database }

pub fn add_routes(edit router: http.Router<Text>) {
  router.write("POST /parties", register)
  router.write("POST /parties/:id/key", replace_key)
  router.write("DELETE /parties/:id/key", revoke_key)
  router.read("GET /me", show_caller)
}

data Identity is Json { id: Id, kind: Kind }

fn register(staff: Staff<Text>, request: Request, new: Identity) -> Response {
  query.refuse(request)
  if new.kind is :partner {
    _ = error.check_field("id", CarrierCode.of(new.id), "must be the partner's code, such as LH")
  }

  space = room.measure()
  database.write(request, staff, (state, tx) => {
    if state.parties.get(new.id) is some(known) {
      if known.kind == new.kind or known.key_hash is not none or state.is_involved(new.id) {
        fail refusal.party_exists()
      }

      // Otherwise a repeat of an edit that was made under the old kind would get its stored reply.
      tx.withhold_stored_responses(sign_in.caller_id(new.id))
    } else {
      space.check()
    }

    key = auth.new_token()
    state.parties.put(new.id, Party { kind: new.kind, key_hash: codec.hex(key.hash) })
    http.json_of(201, new).with_token("key", key)
  })
}

fn replace_key(staff: Staff<Text>, request: Request, id: Id) -> Response {
  query.refuse(request)
  database.write(request, staff, (state, _) => {
    key = auth.new_token()
    if not state.parties.update(id, party => { party.key_hash = codec.hex(key.hash) }) {
      fail error.not_found()
    }

    http.json_with_token(200, "key", key)
  })
}

fn revoke_key(staff: Staff<Text>, request: Request, id: Id) -> Response {
  query.refuse(request)
  database.write(request, staff, (state, _) => {
    if not state.parties.update(id, party => { party.key_hash = none }) { fail error.not_found() }
    http.empty(204)
  })
}

fn show_caller(caller: SignedIn<Text>) -> Identity {
  id = error.found(sign_in.party_id(caller))
  Identity { id, kind: error.found(database.state().parties.get(id)).kind }
}
