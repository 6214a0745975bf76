// Made-up members for tests.
import addr
import ./report { Id, Incarnation, Report, Status }

// Member 0 is the guide.
pub fn sample(number: u8, status: Status = :present, incarnation: Incarnation = 0) -> Report {
  Report {
    id: Id(number),
    name: "member-{number}",
    role: if number == 0 { :guide } else { :guest },
    address: addr.Endpoint { address: :v4(0x7f00_0001), port: 9000 + u16(number) },
    incarnation,
    status,
  }
}
