// The loop that connects a handset to its radio, its disk and its user. It's the only task that
// touches the handset.
import tasks
import ./handset { Handset, Reaction }
import ./radio { Radio }
import ./saved

pub type Station { handset: Handset, radio: Radio }

pub fn Station.new(take handset: Handset, take radio: Radio) -> Station {
  Station { handset, radio }
}

// Runs until it's canceled.
pub fn Station.run(edit self) {
  while not tasks.is_canceled() {
    packet = @radio.receive() else continue
    reaction = @handset.receive(packet)
    @carry_out(reaction)
  }
}

fn Station.carry_out(edit self, reaction: Reaction) {
  // This comes first, so that a restart can't take back what the handset has said.
  saved.remember(@handset.reports())
  for notice in reaction.notices { Console.line(notice.text()) }
  for message in reaction.messages { @radio.send(message.to, @handset.packet(message.body)) }
}
