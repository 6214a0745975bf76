// What a handset tells the person who carries it.
import ./report { Report }

pub type Notice =
  // These are about other members.
  | joined(Report)
  | signed_out(Report)
  | missing(Report)
  | found(Report)
  | roll_is_full

  // These are about the handset's own user.
  | joining
  | join_confirmed(guide: Report)
  | signing_out
  | handing_over
  | sign_out_confirmed(guide: Report)
  | alerts_on
  | alerts_off
  | no_change
  | out_of_numbers
  | guides_only

  // These are about free time.
  | time_left(Duration, giver: Report)
  | free_time_over
  | go_back
  | bad_length
  | no_free_time

  // These are about a head count.
  | counting
  | counted(here: Int, total: Int)
  | not_here(Report)

  // These refuse a dismissal.
  | no_name
  | no_match
  | several_matches

pub Notice is Shown {
  fn text(self) -> LogLine {
    match self {
      :joined(member) => "joined: {label(member)}"
      :signed_out(member) => "signed out: {label(member)}"
      :missing(member) => "MISSING: {label(member)}"
      :found(member) => "found: {label(member)}"
      :roll_is_full => "the roll is full: nobody else can join"
      :joining => "you are joining: wait for the guide to confirm it"
      :join_confirmed(guide) => "you are on the tour, confirmed by {label(guide)}"
      :signing_out => "you are signing out: keep this handset on until the guide confirms it"
      :handing_over => "you are signing out: alerts are off, but keep this handset on until another guide confirms it"
      :sign_out_confirmed(guide) => "you are signed out, confirmed by {label(guide)}"
      :alerts_on => "you are guiding: alerts are on"
      :alerts_off => "you are signed out: alerts are off until you type join"
      :no_change => "nothing changed: you have already done that"
      :out_of_numbers => "nothing changed: no incarnation number is left"
      :guides_only => "nothing changed: only a guide on the tour can do that"
      :time_left(left, giver) =>
        "free time: {minutes_and_seconds(left)} left, given by {label(giver)}"
      :free_time_over => "free time is over"
      :go_back => "free time is over: go back to the guide"
      :bad_length => "nothing changed: give a time from 1s to 240m, as in free 45m"
      :no_free_time => "nothing changed: there is no free time"
      :counting => "counting heads"
      :counted(here, total) => "count: {here} of {total} here"
      :not_here(member) => "count: not here {label(member)}"
      :no_name => "nothing changed: give a name, as in dismiss Ann"
      :no_match => "nothing changed: nobody by that name is suspected, away or missing"
      :several_matches => "nothing changed: give the name and address as roll shows them"
    }
  }
}

fn minutes_and_seconds(time: Duration) -> LogLine {
  seconds = time.round_up(1s).seconds()
  "{seconds / 60}m {seconds % 60}s"
}

// Two guests may share a name, so the address goes with it.
pub fn label(member: Report) -> LogLine { "{member.name} at {member.address}" }

pub fn is_named(member: Report, who: Str) -> Bool { who == member.name or who == "{label(member)}" }
