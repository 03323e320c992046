// Tells who a key belongs to. Only the hashes of keys are kept and compared.
import net
import settings
import sha256
import server/auth_throttle

const min_key_size = 16
const max_key_size = 256

pub type KeyHash = [u8; 32]

pub fn hash_key(key: Str) -> KeyHash { sha256.sha256(key) }

pub fn read_seller_key() -> KeyHash {
  secret = settings.secret("SELLER_KEY") else fail settings.invalid("SELLER_KEY", "isn't set")
  key = "{secret.expose()}"
  if not (min_key_size <= key.size <= max_key_size and key.bytes.all(c => c is '!'..='~')) {
    fail settings.invalid("SELLER_KEY", "has to be 16 to 256 ASCII characters, with no spaces")
  }

  hash_key(key)
}

pub fn sign_in(socket: net.Conn, key: Str, seller_key: KeyHash) -> auth_throttle.Outcome<KeyHash> {
  hash = hash_key(key)
  origin = auth_throttle.from_conn(socket).unless_long_token_text(key)
  auth_throttle.attempt(origin, () => if hash == seller_key { some(hash) } else { none })
}
