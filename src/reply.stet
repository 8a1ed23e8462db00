// Decides what a datagram is answered with.
import ./request

// Returns none for a datagram that isn't a request. No reply begins as a request does, so two
// servers can't be set talking to each other.
pub fn reply_to(datagram: [u8]) -> Text? {
  (tag, words) = try request.split_tag(datagram)
  _ = request.parse(words) catch refusal { return "ERR {tag} {refusal.message}" }
  "NONE {tag} no forecast"
}
