import ./free_time { Order }
import ./lookout { Lookout }
import ./packet { Answer, Body, Call, Entry, max_entries, max_news }
import ./report { Report, max_incarnation }

test "the largest packet fits in a datagram" {
  ones = u64.max_value()
  largest = Report {
    id: ones,
    name: "n".repeat(32),
    role: :guest,
    address: addr.Endpoint { address: :v6(ones, ones), port: 65_535 },
    incarnation: max_incarnation,
    status: :signed_out,
  }

  call = Call { ticket: ones, caller: largest, callee: largest }
  body = Body.ack(Answer { call, is_caller_known: true })
  latest = Moment.checked_from_micros(1 << 59) else panic("that's the last moment")
  order = Order { giver: largest, given_at: latest, ends_at: latest, unbroken_since: latest }
  packet = Packet { sender: largest, body, news: List.filled(max_news, largest) }
  expect bytes.try_decode<Packet>(encode_to_fit(packet)) == packet
  expect signature_size + encode_to_fit(packet).size <= max_datagram_size

  with_order = encode_to_fit(Packet { ..packet, order })
  expect bytes.try_decode<Packet>(with_order)
    == Packet { ..packet, order, news: List.filled(7, largest) }
  expect signature_size + with_order.size <= max_datagram_size

  lookout = Lookout { id: ones, sought_at: max_incarnation, cleared_at: max_incarnation }
  with_lookouts =
    encode_to_fit(Packet { ..packet, order, lookouts: List.filled(max_news, lookout) })
  expect bytes.try_decode<Packet>(with_lookouts)
    == Packet { ..packet, order, news: List.filled(6, largest), lookouts: List.filled(6, lookout) }
  expect signature_size + with_lookouts.size <= max_datagram_size

  entries = List.filled(max_entries, Entry { report: largest, lookout })
  handing_over = Body.relay(Answer { call: Call { ..call, entries }, is_caller_known: true })
  with_entries = encode_to_fit(Packet {
    ..packet,
    body: handing_over,
    order,
    lookouts: List.filled(max_news, lookout),
  })

  expect bytes.try_decode<Packet>(with_entries)?.body == handing_over
  expect signature_size + with_entries.size <= max_datagram_size
}
