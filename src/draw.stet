// The draw, which is the order in which people get the free desks. It would give away choices that
// people didn't get, so neither it nor its seed is ever saved, logged or sent.
import sha256

// A transaction can't ask for random numbers, so the closing is handed one of these. Other modules
// can't read one, or make one of their own choosing.
pub type Seed { secret: List<u8> } where secret.size == 32

pub fn Seed.new() -> Seed { Seed { secret: Random.bytes(32) } }

// Gives each person a random ticket, and sorts them by it. The tickets are new in each reshuffle,
// even from the same seed, and one draw tells nothing of the seed or of another.
pub fn order(seed: Seed, reshuffle_id: Str, people: [Text]) -> List<Text> {
  claim is_permutation(result, people)

  tickets = Map.of(people, id => (id, sha256.hmac_bytes(seed.secret, "{reshuffle_id} {id}")))
  people.sorted_by(id => tickets[id])
}
