// The loop that connects a handset to its radio. It's the only task that touches the handset.
import tasks
import ./handset { Handset }
import ./radio { Radio }

pub type Station { handset: Handset, radio: Radio }

pub fn Station.new(take handset: Handset, take radio: Radio) -> Station {
  Station { handset, radio }
}

// Runs until it's canceled.
pub fn Station.run(edit self) {
  while not tasks.is_canceled() {
    packet = @radio.receive() else continue
    for message in @handset.receive(packet) {
      @radio.send(message.to, @handset.packet(message.body))
    }
  }
}
