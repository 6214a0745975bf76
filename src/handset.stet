// The protocol, as one handset follows it. Nothing here waits or reads a clock, so tests can run a
// whole tour in memory.
import ./packet { Body, Call, Message, Packet }
import ./report { Report }

pub type Handset { pub readonly me: Report }

pub fn Handset.new(me: Report) -> Handset { Handset { me } }

pub fn Handset.receive(self, packet: Packet) -> List<Message> {
  match packet.body {
    // A ping for someone else may be for the last handset that had this address.
    :ping(call) if call.callee.id == @me.id => [
      Message { to: packet.sender.address, body: :ack(Call { ..call, callee: @me }) },
    ]
    :ping(_) | :ack(_) => []
  }
}

pub fn Handset.packet(self, body: Body) -> Packet { Packet { sender: @me, body } }
