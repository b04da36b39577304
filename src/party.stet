// Someone outside the airline who may be granted rights. A partner's id is its carrier code.
import json { Json }

pub type Kind = agency | employer | companion | partner
pub Kind is Json

// A party has one key at a time, or none once it has been revoked. Only its hash is stored.
pub data Party { kind: Kind, key_hash: Text? }
