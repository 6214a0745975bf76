// A report is what one handset believes about a member of the tour. It's what packets carry, and
// what is saved.
import addr
import bytes { Bytes }

// A handset that announces a number every microsecond takes 285 years to get here.
pub const max_incarnation = 1 << 53

// A handset draws its id at its first start, so two guests who share a name are never confused.
pub type Id = u64
pub type Name = Text where 1 <= it.size <= 32, "must be 1 to 32 bytes"
pub type Incarnation = Int where 0 <= it <= max_incarnation
pub type Role = guest | guide

// A guide can't raise a member's number, so a dismissal has to win without one. It's kept apart
// from the member's own sign-out, since a late packet with that mustn't end a search.
pub type Status = present | suspected | signed_out | dismissed

pub data Report is Bytes {
  id: Id,
  name: Name,
  role: Role,
  address: addr.Endpoint,
  incarnation: Incarnation,
  status: Status,
}

pub spec fn is_out(report: Report) -> Bool { report.status is :signed_out | :dismissed }

// How a belief about a member may change. Without a newer number it can only go from present to
// suspected, or from either to dismissed. So nothing old can make a suspect look present, or undo a
// sign-out or a dismissal.
pub spec fn may_become(was: Report, now: Report) -> Bool {
  now == was
    or now.incarnation > was.incarnation
    or (now.incarnation == was.incarnation and was.status is :present and now.status is :suspected)
    or (now.incarnation == was.incarnation and not is_out(was) and now.status is :dismissed)
}

pub fn Report.is_on_tour(self) -> Bool { @status is :present | :suspected }

pub fn Report.is_leading(self) -> Bool { @role is :guide and @is_on_tour() }

// Returns a handset's own report with a number above `number`, or none if there's no such number.
pub fn Report.raised_above(self, number: Incarnation) -> Report? {
  Report { ..self, incarnation: try Incarnation.of(number + 1) }
}

// Whether this report replaces another about the same member. A higher number always does. With the
// same number, the only changes are from present to suspected, and from either to dismissed.
pub fn Report.supersedes(self, held: Report) -> Bool {
  if @incarnation != held.incarnation { return @incarnation > held.incarnation }
  (@status is :suspected and held.status is :present)
    or (@status is :dismissed and held.is_on_tour())
}

// Returns a handset's own report once it has heard a rumor about itself. It outbids any rumor that
// is wrong and not yet out of date: a suspicion, a dismissal, or a number that it announced and
// failed to save.
pub fn Report.correcting(self, rumor: Report) -> Report {
  if rumor == self or rumor.incarnation < @incarnation { return self }
  @raised_above(rumor.incarnation) else self
}
