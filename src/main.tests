// These tests run the real main on a simulated network, disk and clock, and play the other handsets
// packet by packet.
import bytes
import server/scenarios {
  checkpoint, power_loss, run_command, send_sigterm, start, stored_rows, udp_connect_to,
  udp_listen_at, write_bytes,
}
import ./packet { Body, Call, Packet }
import ./report { Report }
import ./samples { sample }

with scenarios

const flags: List<Str> = ["--name", "Ann", "--listen", "127.0.0.1:8090", "--data", "data"]

// Runs Ann's handset. The test plays member 1.
fn with_handset(scene: fn()) {
  scenarios.run(main, settings: flags, () => {
    udp_listen_at("peer", 9001)
    udp_connect_to("peer", 8090)
    scene()
  })
}

fn exchange(body: Body) -> Packet? {
  reply = write_bytes("peer", bytes.encode(Packet { sender: sample(1), body }), 200ms)
  bytes.try_decode<Packet>(reply.bytes())
}

fn ping(callee: Report) -> Packet? {
  exchange(:ping(Call { ticket: 7, caller: sample(1), callee }))
}

// Pings the handset by the id that it saved, and returns the report that it answers with.
fn own_report() -> Report {
  id = stored_rows("reports")[0].key.to_u64() else panic("a key is an id")
  (ping(Report { ..sample(2), id }) else panic("no answer")).sender
}

test "a handset answers a ping with its own report" {
  with_handset(() => {
    me = own_report()
    expect me.name == "Ann" and me.status is :present and "{me.address}" == "127.0.0.1:8090"
    expect ping(me)?.body == :ack(Call { ticket: 7, caller: sample(1), callee: me })
  })
}

test "a handset doesn't answer for the last one that had its address" {
  with_handset(() => {
    expect ping(Report { ..sample(2), address: own_report().address }) is none
  })
}

test "a restarted handset keeps its id and raises its number" {
  with_handset(() => {
    before = own_report()
    power_loss()
    start([])
    expect own_report() == Report { ..before, incarnation: before.incarnation + 1 }
  })
}

test "a datagram that isn't a packet is ignored" {
  with_handset(() => {
    size = each(1, 100, 1400, 5000)
    expect write_bytes("peer", List.filled(size, u8(0x83)), 200ms).bytes().is_empty()
    expect own_report().name == "Ann"
  })
}

test "a handset stops cleanly at SIGTERM" {
  with_handset(() => {
    since = checkpoint()
    send_sigterm()
    expect since.exit_codes() == [0] and checkpoint().at - since.at < 1000
  })
}

test "an address that other handsets can't send to is refused" {
  scenarios.run(main, autostart: false, () => {
    listen = each("0.0.0.0:8090", "127.0.0.1:0", "localhost:8090")
    refused = run_command("--name Ann --data data --listen {listen}")
    expect refused.exit_code == 2 and refused.stderr.contains("own IP address")
  })
}
