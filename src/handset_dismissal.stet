// How a guide signs out a member whose own handset can't. The news spreads like any other report.
part of handset

// `who` is a name, or a name and address as the roll shows them.
pub fn Handset.dismiss(edit self, who: Str) -> List<Notice> {
  spec may_dismiss = old @me.role is :guide
    and old @me.status is :present
    and who.size > 0
    and is_unambiguous(who, old @roll)

  // Just those who were named are dismissed, each with a line and with the number that they had.
  claim every id, was in (old @roll).members {
    spec now = @roll.members[id]
    if may_dismiss and is_match(was.report, who) {
      now.report == Report { ..was.report, status: :dismissed }
        and result.has(:signed_out(now.report))
    } else {
      now == was
    }
  }

  claim @me == old @me and @turns == old @turns and @roll.members.size == (old @roll).members.size

  // Nobody is shown as signed out unless that's on the roll, which is what gets saved.
  claim every notice in result {
    if notice is :signed_out(member) { @roll.report_on(member.id) == member and is_out(member) }
  }

  // A count doesn't go on waiting for them.
  claim names_the_rest(result, old @count, none, @roll)
  claim if @count is some(count) and result.first() is some(:signed_out(_)) {
    any id, member in @roll.members { not is_out(member.report) and not count.here.has(id) }
  }

  if not @me.is_leading() { return [:guides_only] }
  if who.is_empty() { return [:no_name] }
  matches = @roll.reports_where(
    member => member.report.status is :suspected and is_named(member.report, who)
  )
  first = matches.first() else return [:no_match]
  if matches.any(other => other.name != first.name or other.address != first.address) {
    return [:several_matches]
  }

  notices = @roll.dismiss(matches)
  notices + @finish_count()
}
