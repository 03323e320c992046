// Tells who a key belongs to. Only the hashes of keys are kept and compared.
import codec
import net
import settings
import sha256
import server/auth_throttle
import server/store
import ./refusal { Refusal }
import ./terms { Name, Party }

const max_buyers = 200
const min_key_size = 16
const max_key_size = 256
const random_key_bytes = 16

pub type KeyHash = [u8; 32]

fn hash_key(key: Str) -> KeyHash { sha256.sha256(key) }

pub fn read_seller_key() -> KeyHash {
  secret = settings.secret("SELLER_KEY") else fail settings.invalid("SELLER_KEY", "isn't set")
  key = "{secret.expose()}"
  if not (min_key_size <= key.size <= max_key_size and key.bytes.all(c => c is '!'..='~')) {
    fail settings.invalid("SELLER_KEY", "has to be 16 to 256 ASCII characters, with no spaces")
  }

  hash_key(key)
}

// ## Buyers

data Invitation { key: KeyHash }
data InvitationIndexes { key: store.Index<KeyHash> }

InvitationIndexes is store.Indexes<Name, Invitation> {
  fn add_keys(edit self, _buyer: Name, invitation: Invitation) { @key.add_unique(invitation.key) }
}

pub type Guests {
  invitations: store.Table<Name, Invitation, store.InMemory, InvitationIndexes> = store.Table(),
}

pub Guests is store.Tables

pub fn Guests.new() -> Guests { Guests {} }

pub fn Guests.has(self, buyer: Name) -> Bool { @invitations.has(buyer) }

// Returns the new buyer's key. A name is never given out twice, or a second Ann would read the
// first one's chat.
pub fn Guests.invite(edit self, buyer: Name) -> Text {
  if buyer == Party.seller.title() or @has(buyer) { fail Refusal.name_taken(buyer) }
  if @invitations.size() >= max_buyers { fail Refusal.too_many_buyers }
  @issue_key(buyer)
}

// Returns a key that replaces the buyer's old one.
pub fn Guests.rekey(edit self, buyer: Name) -> Text {
  claim succeeds == (old self).has(buyer)
  claim if succeeds { @invitations.row(buyer)?.key == hash_key(result) }
  claim @invitations.differs_only_at(old @invitations, buyer)

  if not @has(buyer) { fail Refusal.no_buyer(buyer) }
  @issue_key(buyer)
}

fn Guests.issue_key(edit self, buyer: Name) -> Text {
  key = codec.hex(Random.bytes(random_key_bytes))
  @invitations.put(buyer, Invitation { key: hash_key(key) })
  key
}

// ## Sessions

// Only this module can make one, so its party has shown their key.
pub type Session { pub readonly party: Party, pub readonly key: KeyHash }

pub fn Guests.sign_in(
  self,
  socket: net.Conn,
  key: Str,
  seller_key: KeyHash,
) -> auth_throttle.Outcome<Session> {
  // The seller may have chosen her key, so guesses at it are limited. A random key can't be
  // guessed, and its owner shouldn't be locked out by a guesser who shares their address.
  origin = if looks_random(key) {
    auth_throttle.unlimited()
  } else {
    auth_throttle.from_conn(socket)
  }

  auth_throttle.attempt(origin, () => @session_for(hash_key(key), seller_key))
}

// Whether it has the form of the keys that `issue_key` makes.
fn looks_random(key: Str) -> Bool { codec.from_hex(key)?.size == random_key_bytes }

fn Guests.session_for(self, key: KeyHash, seller_key: KeyHash) -> Session? {
  // Only the seller's key signs in as the seller, and only a buyer's current key as that buyer.
  claim (result?.party == Party.seller) == (key == seller_key)
  claim if result is some(session) { session.key == key and @admits(session) }

  if key == seller_key { return Session { party: :seller, key } }
  (buyer, _) = try @invitations.find(it => it.key, key)
  Session { party: :buyer(buyer), key }
}

// A connection can outlive its key, so ask this of the same State that a request reads or edits.
pub fn Guests.admits(self, session: Session) -> Bool {
  claim if session.party is :buyer(buyer) {
    result == (@invitations.row(buyer) is some(invitation) and invitation.key == session.key)
  } else {
    result
  }

  match session.party {
    :seller => true
    :buyer(buyer) => @invitations.get(buyer)?.key == session.key
  }
}
