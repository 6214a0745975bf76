// How the user joins the tour, signs out and comes back. A guide has to confirm each of those,
// which is in handset_handover.stet.
part of handset

pub fn Handset.sign_out(edit self) -> Notice {
  claim if old @me.incarnation < max_incarnation { @me.status is :signed_out }

  // An earlier confirmation doesn't count for this sign-out, and the command itself confirms
  // nothing.
  claim @me == old @me or every _, member in @roll.members { not member.has_confirmed }
  claim result is :signing_out | :handing_over | :alerts_off | :no_change | :out_of_numbers
  claim if @me == old @me {
    result is :no_change | :out_of_numbers and @is_handing_over == old @is_handing_over
  } else {
    (result is :alerts_off) == is_last_guide_out(self)
      and (result is :handing_over) == has_to_hand_over(self)
      and @is_handing_over == has_to_hand_over(self)
      and begins_handover(self)
  }

  @announce(:signed_out)
}

pub fn Handset.rejoin(edit self) -> Notice {
  claim if old @me.incarnation < max_incarnation { @me.status is :present }
  claim @me == old @me or every _, member in @roll.members { not member.has_confirmed }
  claim result is :joining | :alerts_on | :no_change | :out_of_numbers

  @announce(:present)
}

// The new number puts the announcement ahead of any suspicion that's going round.
fn Handset.announce(edit self, status: Status) -> Notice {
  require status is :present | :signed_out

  if @me.status == status { return :no_change }
  @me = Report { ..@me, status }.raised_above(@me.incarnation) else return :out_of_numbers
  @is_handing_over = false
  @count = none
  @roll.start_over()
  @begin_handover()
  notice = @own_status()
  @is_handing_over = notice is :handing_over
  notice
}

pub fn Handset.own_status(self) -> Notice {
  claim result is not :sign_out_confirmed(_)
  claim (result is :alerts_off) == is_last_guide_out(self)
  claim (result is :handing_over) == has_to_hand_over(self)

  match @me.role {
    :guide if @me.is_on_tour() => :alerts_on
    :guide => if @roll.has_guide_on_tour() { :handing_over } else { :alerts_off }
    :guest => if @me.is_on_tour() { :joining } else { :signing_out }
  }
}

// A handset says hello on each beat until a guide has it on the roll.
pub fn Handset.is_joining(self) -> Bool {
  not @roll.members.any((_, member) => member.report.role is :guide and member.has_confirmed)
}

// Returns this beat's hellos. No turn is taken between two handsets if either is held as signed
// out, and that may be out of date on both sides. So a guide, and anyone who is waiting for one,
// greets one of the members that their turns leave out.
pub fn Handset.hellos(edit self, contacts: [addr.Endpoint]) -> List<Message> {
  claim every message in result { message.body is :hello }
  claim @me == old @me and @turns == old @turns and identical(@roll, old @roll)

  var addresses: List<addr.Endpoint> = if @is_joining() { copy contacts } else { [] }
  if @is_joining() or @me.is_leading() {
    left_out = @roll.reports_where(member => not (@me.is_on_tour() and member.report.is_on_tour()))
    if @rng.choice(left_out) is some(other) { addresses.push_unique(other.address) }
  }

  addresses.map(to => Message { to, body: :hello })
}
