import codec
import sha256
import ./free_time { Order }
import ./lookout { Lookout }
import ./packet { Answer, Body, Call, Entry, max_entries, max_lookouts, max_news }
import ./report { Report, max_incarnation }
import ./sample_helpers { sample }

test "the largest packet fits in a datagram" {
  ones = u64.max_value()
  largest = Report {
    id: ones,
    name: "n".repeat(32),
    role: :guest,
    address: addr.Endpoint { address: :v6(ones, ones), port: 65_535 },
    incarnation: max_incarnation,
    status: :signed_out,
  }

  call = Call { ticket: ones, caller: largest, callee: largest }
  body = Body.ack(Answer { call, is_vouched_for: true })
  latest = Moment.checked_from_micros(1 << 59) else panic("that's the last moment")
  order = Order { giver: largest, given_at: latest, ends_at: latest, unbroken_since: latest }
  packet = Packet { sender: largest, body, news: List.filled(max_news, largest) }
  expect bytes.try_decode<Packet>(encode_to_fit(packet)) == packet
  expect signature_size + encode_to_fit(packet).size <= max_datagram_size

  with_order = encode_to_fit(Packet { ..packet, order })
  expect bytes.try_decode<Packet>(with_order)
    == Packet { ..packet, order, news: List.filled(7, largest) }
  expect signature_size + with_order.size <= max_datagram_size

  lookout = Lookout { id: ones, sought_at: max_incarnation, cleared_at: max_incarnation }
  with_lookouts =
    encode_to_fit(Packet { ..packet, order, lookouts: List.filled(max_lookouts, lookout) })
  expect bytes.try_decode<Packet>(with_lookouts)
    == Packet { ..packet, order, news: List.filled(6, largest), lookouts: List.filled(6, lookout) }
  expect signature_size + with_lookouts.size <= max_datagram_size

  entries = List.filled(max_entries, Entry { report: largest, lookout })
  handing_over = Body.relay(Answer { call: Call { ..call, entries }, is_vouched_for: true })
  with_entries = encode_to_fit(Packet {
    ..packet,
    body: handing_over,
    order,
    lookouts: List.filled(max_lookouts, lookout),
  })

  expect bytes.try_decode<Packet>(with_entries)?.body == handing_over
  expect signature_size + with_entries.size <= max_datagram_size
}

test "a packet has the bytes that handsets already in use expect" {
  lookout = Lookout { id: 2, sought_at: 1, cleared_at: 0 }
  entry = Entry { report: sample(2, :suspected, 1), lookout }
  call = Call { ticket: 7, caller: sample(0, :signed_out, 1), callee: sample(1), entries: [entry] }
  packet = Packet {
    sender: sample(1),
    body: :ack(Answer { call, is_vouched_for: true }),
    order: Order { giver: sample(0), given_at: Moment.epoch(), ends_at: Moment.epoch() + 5m },
    lookouts: [lookout],
  }

  expect codec.hex(sha256.sha256(encode_to_fit(packet)))
    == "1930ef1be9fa8637213a5e3006be5115d2f4908082e45f3c533cf85581ebde1c"
}
