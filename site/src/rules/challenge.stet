// A challenge, and the code that carries it in a link.
//
// Links must work in every later version, so this layout must never change. A new one would begin
// with another version number. The code is these bytes, in lowercase hex:
//
//     version (1), almanac seed (8), shuffle seed (8), choices (4), name (the rest), CRC-32 (4)
//
// Numbers are big-endian, and the choices have a bit for each day, which is set for the umbrella.
// All but the CRC is veiled, and the CRC is of the veiled bytes.
import codec
import crc
import unicode
import ./almanac { days_in_summer }
import ./rival { Deal, Friend, Plan }
import ./weather { Choice }

pub data Challenge { deal: Deal, friend: Friend }

pub const longest_name = 20

// One character can have any number of accents. No 20 real ones come near this many bytes.
const most_name_bytes = 1000

const version: u8 = 1
const name_starts_at = 21
const crc_size = 4

pub fn tidy_name(typed: Str) -> Text {
  trimmed = unicode.trim(typed).first_bytes(most_name_bytes)
  unicode.trim(unicode.first_graphemes(trimmed, longest_name))
}

pub fn Challenge.code(self) -> Text { codec.hex(sealed(veiled(@bytes()))) }

// This is none if the code was cut short or garbled.
pub fn Challenge.read(code: Str) -> Challenge? {
  bytes = try codec.from_hex(code)
  if codec.hex(bytes) != code { return none }
  from_bytes(veiled(try unsealed(bytes)))
}

fn Challenge.bytes(self) -> List<u8> {
  var bytes: List<u8> = [version]
  bytes.put_be64(u64.wrap(@deal.almanac_seed))
  bytes.put_be64(u64.wrap(@deal.shuffle_seed))
  bytes.put_be32(packed(@friend.plan))
  bytes.extend(@friend.name)
  bytes
}

fn from_bytes(bytes: [u8]) -> Challenge? {
  if bytes.size < name_starts_at or bytes[0] != version { return none }
  deal = Deal {
    almanac_seed: Int.wrap(bytes.load_be64(1)),
    shuffle_seed: Int.wrap(bytes.load_be64(9)),
  }

  // Anyone can write a link, so its name is tidied again.
  name = tidy_name(try bytes[name_starts_at..].utf8())
  Challenge { deal, friend: Friend { name, plan: unpacked(bytes.load_be32(17)) } }
}

fn has_bit(bits: u32, day: Int) -> Bool { (bits >> day) & 1 == 1 }

fn packed(plan: Plan) -> u32 {
  claim every day, choice in plan { has_bit(result, day) == (choice is :umbrella) }

  var bits: u32 = 0
  for day in 0..days_in_summer {
    if plan[day] == :umbrella { bits |= u32(1) << day }
  }

  bits
}

fn unpacked(bits: u32) -> Plan {
  claim every day, choice in result { has_bit(bits, day) == (choice is :umbrella) }

  List.filled_by(days_in_summer, day => if has_bit(bits, day) {
    Choice.umbrella
  } else {
    Choice.accept
  })
}

fn veil_at(at: Int) -> u8 { u8.wrap(at) *% 167 +% 89 }

// This keeps the seeds and the choices from a glance, and no more. Doing it twice undoes it.
fn veiled(bytes: [u8]) -> List<u8> {
  claim result.size == bytes.size and every at, byte in bytes { result[at] == byte ^ veil_at(at) }

  List.filled_by(bytes.size, at => bytes[at] ^ veil_at(at))
}

fn sealed(take bytes: List<u8>) -> List<u8> {
  sum = crc.crc32(0, bytes)
  bytes.put_be32(sum)
  bytes
}

fn unsealed(bytes: [u8]) -> [u8]? {
  if bytes.size < crc_size { return none }
  end = bytes.size - crc_size
  if bytes.load_be32(end) != crc.crc32(0, bytes[..end]) { return none }
  bytes[..end]
}

// A code gives back just the challenge that it was made from, with its name tidied.
pub proof fn code_reads_back(sent: Challenge) {
  require sent.code() returns _, tidy_name(sent.friend.name) returns _

  claim if Challenge.read(sent.code()) returns read {
    read
      == Challenge { ..sent, friend: Friend { ..sent.friend, name: tidy_name(sent.friend.name) } }
  }

  spec plain = sent.bytes()
  prove unsealed(sealed(veiled(plain))) == some(veiled(plain))
  prove if veiled(veiled(plain)) returns again { again == plain }
  prove plain.size >= 21 and plain[0] == version and plain[21..] == sent.friend.name.bytes
  prove plain.load_be64(1) == u64.wrap(sent.deal.almanac_seed)
  prove plain.load_be64(9) == u64.wrap(sent.deal.shuffle_seed)
  prove plain.load_be32(17) == packed(sent.friend.plan)
}
