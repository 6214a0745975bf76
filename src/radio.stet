// Sends and receives packets over UDP. A datagram is a signature, and then the packet that it
// signs.
import addr
import bytes
import net
import ./packet { Packet, max_lookouts, max_news }
import ./tour_key { TourKey, signature_size }

// This fits in one frame on Wi-Fi or Ethernet, so a packet is never split into fragments.
pub const max_datagram_size = 1400

// A flood is taken this much at a time, so that beats still happen.
const max_queued = 1000

pub type Radio { socket: net.Socket, key: TourKey }

pub fn open(address: net.Address, take key: TourKey) -> Radio {
  Radio { socket: net.listen_udp(address.host, address.port), key }
}

// A send that fails is one more lost packet, which the protocol already allows for.
pub fn Radio.send(self, to: addr.Endpoint, packet: Packet) {
  encoded = encode_to_fit(packet)
  datagram = @key.signature(encoded) + encoded
  _ = Udp.send(@socket, net.any_host("{to.address}"), net.Port(to.port), datagram)
}

// With long names and addresses, there isn't room for all of the news and the lookouts.
fn encode_to_fit(packet: Packet) -> List<u8> {
  var encoded = bytes.encode(packet)
  for kept in reverse 0..max(max_news, max_lookouts) {
    if signature_size + encoded.size <= max_datagram_size { break }
    (news, lookouts) = (packet.news.first_items(kept), packet.lookouts.first_items(kept))
    encoded = bytes.encode(Packet { ..packet, news, lookouts })
  }

  encoded
}

pub type Heard = datagrams(List<List<u8>>) | socket_failed

// Waits for a datagram, and returns it with any that are queued behind it. Returns no datagrams if
// the wait is interrupted.
pub fn Radio.wait(self) -> Heard {
  var first = List<u8>()
  match Udp.receive(@socket, edit first, max_datagram_size) {
    :ok(_, _) => :datagrams([first] + @queued())
    :refused | :timed_out | :canceled => :datagrams([])
    :closed | :malformed => :socket_failed
  }
}

fn Radio.queued(self) -> List<List<u8>> {
  var datagrams = List<List<u8>>()
  while datagrams.size < max_queued {
    var datagram = List<u8>()
    if Udp.receive_now(@socket, edit datagram, max_datagram_size) is not :ok(_, _) { break }
    datagrams.push(datagram)
  }

  datagrams
}

// Returns none unless the datagram is a packet from this tour.
pub fn Radio.read(self, datagram: [u8]) -> Packet? {
  // All that follows the signature is signed, and the packet is read from just that.
  claim if succeeds and result is some(packet) {
    any TourKey.has_signed(_, signed, signature) returned is_signed {
      is_signed and signature + signed == datagram and bytes.try_decode<Packet>(signed) == packet
    }
  }

  if datagram.size < signature_size { return none }
  encoded = datagram[signature_size..]
  if not @key.has_signed(encoded, datagram[..signature_size]) { return none }
  bytes.try_decode<Packet>(encoded)
}
