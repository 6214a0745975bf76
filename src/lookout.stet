// How the giver of a free time tells the other guides whom it doesn't excuse.
import bytes { Bytes }
import ./report { Id, Incarnation }

// `sought_at` is the member's number when a giver was seeking them, and `cleared_at` is the highest
// at which a guide has held them as not suspected. Both only go up, so no late packet can lift a
// lookout or bring one back. It belongs to no order, so it outlasts any that replaces the first.
pub data Lookout is Bytes { id: Id, sought_at: Incarnation, cleared_at: Incarnation }
