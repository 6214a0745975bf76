// These tests run the real main on a simulated network, disk and clock, and play the other handsets
// packet by packet.
import addr
import bytes
import sha256
import server/scenarios {
  checkpoint, power_loss, run_command, send_sigterm, start, stored_rows, udp_connect_to,
  udp_listen_at, write_bytes,
}
import ./free_time { Order }
import ./packet { Answer, Body, Call, Packet }
import ./report { Report, Status }
import ./sample_helpers { sample }

with scenarios

const secret = "the-harbor-walk-at-ten"

const flags: List<Str> = [
  "TOUR_KEY={secret}",
  "--name",
  "Ann",
  "--listen",
  "127.0.0.1:8090",
  "--data",
  "data",
  "--join",
  "127.0.0.1:9001",
  "--beat",
  "1m",
]

// Runs Ann's handset. The test plays member 1.
fn with_handset(scene: fn()) {
  scenarios.run(main, settings: flags, () => {
    udp_listen_at("peer", 9001)
    udp_connect_to("peer", 8090)
    scene()
  })
}

fn signed(body: Body, key: Str = secret, order: Order? = none) -> List<u8> {
  encoded = bytes.encode(Packet { sender: sample(1), body, order })
  concat([sha256.hmac_bytes(key, encoded), encoded])
}

// Sends a datagram, and returns the packets that arrive in the next moment.
fn exchange(datagram: [u8]) -> List<Packet> {
  var packets = List<Packet>()
  loop {
    reply = write_bytes("peer", if packets.is_empty() { datagram } else { [] }, 10ms).bytes()
    if reply.is_empty() { return packets }
    expect sha256.hmac_bytes(secret, reply[32..]) == reply[..32]
    packets.push(bytes.try_decode<Packet>(reply[32..]) else panic("that isn't a packet"))
  }
}

// Returns the ack to a datagram, and leaves out what the handset sends unprompted.
fn send(datagram: [u8]) -> Packet? {
  exchange(datagram).first_where(packet => packet.body is :ack(_))
}

fn ping(callee: Report) -> Packet? {
  send(signed(:ping(Call { ticket: 7, caller: sample(1), callee })))
}

// Pings the handset by the id that it saved, and returns the report that it answers with.
fn own_report() -> Report {
  row = stored_rows("reports").first_where(row => row.value.contains("Ann")) else panic("not saved")
  id = row.key.to_u64() else panic("a key is an id")
  address = addr.parse_endpoint("127.0.0.1:8090") else panic("that's an address")
  (ping(Report { ..sample(2), id, name: "Ann", address }) else panic("no answer")).sender
}

test "a handset answers a ping with its own report" {
  with_handset(() => {
    me = own_report()
    expect me.name == "Ann" and me.status is :present and "{me.address}" == "127.0.0.1:8090"
    expect ping(me)?.body == :ack(Answer {
      call: Call { ticket: 7, caller: sample(1), callee: me },
      is_vouched_for: true,
    })
  })
}

test "a handset doesn't answer for the last one that had its address" {
  with_handset(() => {
    expect ping(Report { ..sample(2), address: own_report().address }) is none
  })
}

test "a restarted handset keeps its id and raises its number" {
  with_handset(() => {
    before = own_report()
    power_loss()
    start([])
    expect own_report() == Report { ..before, incarnation: before.incarnation + 1 }
  })
}

test "a datagram that isn't a packet is ignored" {
  with_handset(() => {
    size = each(1, 100, 1400, 5000)
    expect send(List.filled(size, u8(0x83))) is none
    expect own_report().name == "Ann"
  })
}

test "a handset stops cleanly at SIGTERM" {
  with_handset(() => {
    since = checkpoint()
    send_sigterm()
    expect since.exit_codes() == [0] and checkpoint().at - since.at < 1000
  })
}

test "an address that other handsets can't send to is refused" {
  scenarios.run(main, autostart: false, () => {
    listen = each("0.0.0.0:8090", "127.0.0.1:0", "localhost:8090")
    refused = run_command("--guide --name Ann --data data --listen {listen}")
    expect refused.exit_code == 2 and refused.stderr.contains("own IP address")
  })
}

test "a beat or a name that's out of range is refused, with nothing on standard output" {
  scenarios.run(main, autostart: false, () => {
    (setting, complaint) = each(
      ("--name Ann --beat 9ms", "must be from 10ms to 1m"),
      ("--name Ann --beat 61s", "must be from 10ms to 1m"),
      ("--name ThirtyThreeBytesMakeTooLongAName1", "must be 1 to 32 bytes"),
    )
    refused = run_command("TOUR_KEY={secret} --guide --data data --listen 127.0.0.1:8090 {setting}")
    expect refused.exit_code == 2 and refused.stderr.contains(complaint)
    expect refused.stdout.is_empty()
  })
}

test "a packet from another tour, or with any byte changed, is ignored" {
  with_handset(() => {
    body = Body.ping(Call { ticket: 7, caller: sample(1), callee: own_report() })
    expect send(signed(body, key: "the-castle-walk-at-noon")) is none
    for at in 0..signed(body).size {
      var datagram = signed(body)
      datagram[at] ^= 1
      expect send(datagram) is none
    }

    expect send(signed(body)) is not none
  })
}

test "a handset doesn't start without a key" {
  scenarios.run(main, autostart: false, () => {
    refused = run_command("--guide --name Ann --data data --listen 127.0.0.1:8090")
    expect refused.exit_code == 2 and refused.stderr.contains("TOUR_KEY")
  })
}

test "another tour's data folder is refused, and left as it was" {
  with_handset(() => {
    before = own_report()
    send_sigterm()
    refused = run_command(
      "TOUR_KEY=the-castle-walk-at-noon --guide --name Bo --data data --listen 127.0.0.1:8090"
    )
    expect refused.exit_code == 2 and refused.stderr.contains("another TOUR_KEY")
    start([])
    expect own_report().id == before.id
  })
}

test "a number that cleared a suspicion isn't used again after a power loss" {
  with_handset(() => {
    expect ping(Report { ..own_report(), status: :suspected })?.sender.incarnation == 1
    power_loss()
    start([])
    expect own_report().incarnation == 2
  })
}

test "a suspicion outlasts a power loss, so an old packet can't undo it" {
  with_handset(() => {
    me = own_report()
    _ = send(signed(:ping(Call { ticket: 7, caller: sample(1, :suspected), callee: me })))
    power_loss()
    start([])
    expect ping(me)?.body is some(:ack(answer)) and answer.call.caller == sample(1, :suspected)
  })
}

test "a gather outlasts a power loss, so an old packet can't bring back free time" {
  with_handset(() => {
    since = checkpoint()
    now = Moment.from_ms(since.at)
    free = Order { giver: sample(0), given_at: now, ends_at: now + 5m }
    gather = Order { ..free, given_at: now + 1ms, ends_at: none }
    for order in [free, gather] { _ = send(signed(:hello, order: order)) }
    power_loss()
    start([])
    _ = send(signed(:hello, order: free))
    expect since.output().count("free time: ") == 1 and since.output().count("is over") == 1
  })
}

test "a full roll outlasts a power loss, with every number, suspicion and sign-out" {
  with_handset(() => {
    me = own_report()
    others = List.filled_by(248, i => sample(u8(i + 2), Status.all[i % 4], incarnation: i))
    for other in others { _ = send(signed(:tell(other))) }
    power_loss()
    start([])
    expect stored_rows("reports").size == 250
    for other in others {
      stale = Report { ..other, status: :present, incarnation: 0 }
      reply = send(signed(:ping(Call { ticket: 7, caller: stale, callee: me })))
      expect reply?.body is some(:ack(answer))
        and answer.is_vouched_for
        and answer.call.caller == other
    }
  })
}

test "a guest has to say where to join" {
  scenarios.run(main, autostart: false, () => {
    refused = run_command("TOUR_KEY={secret} --name Ann --data data --listen 127.0.0.1:8090")
    expect refused.exit_code == 2 and refused.stderr.contains("--join")
  })
}

test "whenever the handset crashes, it comes back with its id and a higher number than it gave" {
  with_handset(() => {
    before = own_report()
    answer =
      simulate(only: [:crash, :power_loss], () => ping(Report { ..before, status: :suspected }))
    power_loss()
    start([])
    after = own_report()
    expect after.id == before.id and after.incarnation > (answer?.sender else before).incarnation
  })
}
