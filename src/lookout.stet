// How the giver of a free time tells the other guides whom it doesn't excuse.
import bytes { Bytes }
import ./report { Id, Incarnation }

// `sought_at` and `cleared_at` are the member's incarnation numbers, and not times. The first is
// the one for which a giver posted the lookout, and says nothing about whether a search is running.
// The second is the highest at which a guide has held them as not suspected. Both only go up, so no
// late packet can lift a lookout or bring one back. It belongs to no order, so it outlasts any that
// replaces the first.
pub data Lookout is Bytes { id: Id, sought_at: Incarnation, cleared_at: Incarnation }

// What a handset holds of one member's lookout. A guide notes clearings even before one is posted,
// so that a lookout which comes late is already lifted.
pub type HeldLookout = unposted(cleared_at: Incarnation) | posted(Lookout)

// The terms for claims. A member who has no lookout was sought at a number below any real one.
pub spec fn sought_number(held: HeldLookout) -> Int {
  if held is :posted(lookout) { lookout.sought_at } else { -1 }
}

pub spec fn cleared_number(held: HeldLookout) -> Int {
  match held {
    :unposted(number) => number
    :posted(lookout) => lookout.cleared_at
  }
}

// Whether a giver has sought the member, and no guide has cleared a newer number.
pub fn HeldLookout.stands(self) -> Bool {
  self is :posted(lookout) and lookout.sought_at >= lookout.cleared_at
}

pub fn HeldLookout.hear(edit self, heard: Lookout) {
  self = :posted(match self {
    :unposted(cleared_at) => Lookout { ..heard, cleared_at: max(cleared_at, heard.cleared_at) }
    :posted(held) => Lookout {
      ..held,
      sought_at: max(held.sought_at, heard.sought_at),
      cleared_at: max(held.cleared_at, heard.cleared_at),
    }
  })
}

pub fn HeldLookout.clear(edit self, number: Incarnation) {
  self = match self {
    :unposted(cleared_at) => :unposted(max(cleared_at, number))
    :posted(held) => :posted(Lookout { ..held, cleared_at: max(held.cleared_at, number) })
  }
}
