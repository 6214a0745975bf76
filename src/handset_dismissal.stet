// How a guide signs out a member whose own handset can't. The news spreads like any other report.
part of handset

// `who` is a name, or a name and address as the roll shows them.
pub fn Handset.dismiss(edit self, who: Str) -> List<Notice> {
  if not @me.is_leading() { return [:guides_only] }
  if who.is_empty() { return [:no_name] }
  matches = @roll.reports_where(
    member => member.report.status is :suspected and is_named(member.report, who)
  )
  first = matches.first() else return [:no_match]
  if matches.any(other => other.name != first.name or other.address != first.address) {
    return [:several_matches]
  }

  var notices = List<Notice>()
  for suspect in matches {
    @roll.hear(Report { ..suspect, status: :dismissed }, edit notices)
  }

  notices + @finish_count()
}
