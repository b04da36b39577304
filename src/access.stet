// What each caller may do with one pairing. Every view and every edit asks here.
import ./passenger { Segment }
import ./rights { Holder, Rights }

pub type Viewer = staff | party(Holder)

const everything = Rights { contact: :change, document: :change, seat: :change, fare: :change }

// Returns none if the viewer may not know that the pairing exists.
pub fn rights_now(viewer: Viewer, segment: Segment) -> Rights? {
  match viewer {
    :staff => everything
    :party(holder) => segment.grants.get(holder)
  }
}
