import ./packet { Answer, Body, Call, max_news }
import ./report { Report, max_incarnation }

test "the largest packet fits in a datagram" {
  ones = u64.max_value()
  largest = Report {
    id: ones,
    name: "n".repeat(32),
    role: :guest,
    address: addr.Endpoint { address: :v6(ones, ones), port: 65_535 },
    incarnation: max_incarnation,
    status: :signed_out,
  }

  call = Call { ticket: ones, caller: largest, callee: largest }
  body = Body.ack(Answer { call, is_caller_known: true })
  encoded = bytes.encode(Packet { sender: largest, body, news: List.filled(max_news, largest) })
  expect signature_size + encoded.size <= max_datagram_size
}
