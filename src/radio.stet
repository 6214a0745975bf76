// Sends and receives packets over UDP.
import addr
import bytes
import error
import net
import ./packet { Packet }

// This fits in one frame on Wi-Fi or Ethernet, so a packet is never split into fragments.
pub const max_datagram_size = 1400

pub type Radio { socket: net.Socket }

pub fn open(address: net.Address) -> Radio {
  Radio { socket: net.listen_udp(address.host, address.port) }
}

// A send that fails is one more lost packet, which the protocol already allows for.
pub fn Radio.send(self, to: addr.Endpoint, packet: Packet) {
  _ = Udp.send(@socket, net.any_host("{to.address}"), net.Port(to.port), bytes.encode(packet))
}

// Waits for a datagram, and returns none if it isn't a packet or the wait is interrupted.
pub fn Radio.receive(self) -> Packet? {
  var datagram = List<u8>()
  match Udp.receive(@socket, edit datagram, max_datagram_size) {
    :ok(_, _) => bytes.try_decode<Packet>(datagram)
    :refused | :timed_out | :canceled => none
    :closed | :malformed => fail error.other("the socket failed")
  }
}
