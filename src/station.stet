// The loop that connects a handset to its radio, its disk and its user. It's the only task that
// touches the handset.
import addr
import tasks
import ./handset { Handset, Reaction }
import ./packet { Message }
import ./radio { Radio }
import ./saved

pub data Station {
  handset: Handset,
  radio: Radio,
  beat: Duration,
  contacts: List<addr.Endpoint>,  // who to say hello to
}

// Runs until it's canceled.
pub fn Station.run(edit self) {
  while not tasks.is_canceled() {
    @take_beat()

    // Beats that were missed, as while the handset slept, aren't made up. So the others always get
    // their full time to answer.
    next_beat = Clock.monotonic() + @beat
    while Clock.monotonic() < next_beat and not tasks.is_canceled() { @listen_until(next_beat) }
  }
}

fn Station.take_beat(edit self) {
  var reaction = @handset.beat()
  if @handset.is_joining() {
    reaction.messages.append(@contacts.map(to => Message { to, body: :hello }))
  }

  @carry_out(reaction)
}

fn Station.listen_until(edit self, deadline: MonotonicTime) {
  packet = tasks.limit_waits(deadline - Clock.monotonic(), () => @radio.receive()) else return
  reaction = @handset.receive(packet)
  @carry_out(reaction)
}

fn Station.carry_out(edit self, reaction: Reaction) {
  // This comes first, so that a restart can't take back what the handset has said.
  saved.remember(@handset.reports())
  for notice in reaction.notices { Console.line(notice.text()) }
  for message in reaction.messages { @radio.send(message.to, @handset.packet(message.body)) }
}
