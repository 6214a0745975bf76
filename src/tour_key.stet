// The secret that a tour's handsets share. It keeps out strangers, and other tours nearby.
import error
import keys
import tasks
import server/config

// The size of an HMAC-SHA-256.
pub const signature_size = 32

pub type TourKey { key: keys.Key }

pub fn from_environment() -> TourKey {
  key = Keys.get_signing_key("TOUR_KEY")
    else fail config.invalid("TOUR_KEY", "has to be the tour's secret, of at least 16 bytes")

  TourKey { key }
}

// This and `has_signed` finish even if the task is canceled, so a shutdown isn't taken for a
// failure.
pub fn TourKey.signature(self, message: [u8]) -> List<u8> {
  match tasks.uncanceled(5s, () => Keys.sign(@key, message)) {
    :ok(signature) if signature.size == signature_size => signature
    else => fail error.other("TOUR_KEY couldn't make an HMAC-SHA-256")
  }
}

pub fn TourKey.has_signed(self, message: [u8], signature: [u8]) -> Bool {
  claim if succeeds and result {
    any keys.verify(key, signed, given) returned verdict {
      verdict is not none and identical(key, @key) and signed == message and given == signature
    }
  }

  tasks.uncanceled(5s, () => keys.verify(@key, message, signature)) is not none
}

// Tells one tour from another, without giving the key away.
pub fn TourKey.fingerprint(self) -> List<u8> { @signature("which tour is this?") }
