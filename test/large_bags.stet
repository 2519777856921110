// Times several kinds of large bag, and exits with 1 unless each packs to the bytes that it always
// has, comes back as it went in, and stops a Reader at its limit on bytes.
//
// The sizes and hashes must never change, since someone may have stored such bytes. README.md gives
// some of the sizes.

import codec
import orderless
import random
import sha256
import uuid

const count = 1_000_000

// The size of a bag's packed bytes, and the start of their SHA-256.
data Fingerprint { size: Size, hash: Text }

type Packing = ordinary | tight

fn main() -> u8 {
  var rng = random.new(1)
  shared_prefix = random_bytes(edit rng, 1_000_000)
  passed = [
    check("8-byte ids", List.filled_by(count, _ => random_bytes(edit rng, 8)), Fingerprint {
      size: 5_688_899,
      hash: "38699bffa4dac2d5",
    }),
    check("16-byte ids", List.filled_by(count, _ => random_bytes(edit rng, 16)), Fingerprint {
      size: 13_688_900,
      hash: "c8d172cb40d49f60",
    }),
    check("32-byte hashes", List.filled_by(count, _ => random_bytes(edit rng, 32)), Fingerprint {
      size: 29_688_900,
      hash: "40282198e0bf56f0",
    }),
    check("0 to 40 bytes", List.filled_by(count, i => random_bytes(edit rng, i % 41)), Fingerprint {
      size: 18_417_885,
      hash: "5c11b441fb969909",
    }),
    check("2 bytes, repeated", List.filled_by(count, _ => random_bytes(edit rng, 2)), Fingerprint {
      size: 44_685,
      hash: "968646b1c5cd6c85",
    }),
    check("numbered keys", List.filled_by(count, i => concat(["user:{i}"])), Fingerprint {
      size: 756_775,
      hash: "795e2252ca14bfcc",
    }),
    check("100 kB blobs", List.filled_by(1000, _ => random_bytes(edit rng, 100_000)), Fingerprint {
      size: 99_998_943,
      hash: "91a777cd52829361",
    }),
    check("a shared 1 MB prefix", List.filled_by(100, i => shared_prefix + [u8(i)]), Fingerprint {
      size: 1_000_099,
      hash: "02d98b450f5da98e",
    }),
  ]

  if passed.has(false) or check_shaped_bags().has(false) { 1 } else { 0 }
}

fn check_shaped_bags() -> List<Bool> {
  var rng = random.new(2)
  uuids = List.filled_by(count, _ => text_uuid(edit rng))
  hashes = List.filled_by(count, _ => concat([codec.hex(random_bytes(edit rng, 20))]))
  accounts = List.filled_by(count, _ => concat([rng.below(1_000_000_000_000).zero_pad(12)]))
  urls = List.filled_by(count, _ => concat([
    "https://example.org/users/{rng.below(10_000_000)}/profile.json",
  ]))
  keys = List.filled_by(count, i => concat(["user:{i}"]))
  with_a_blob = uuids[..1000] + [random_bytes(edit rng, 20_000_000)]
  shared = random_bytes(edit rng, 1_000_000)
  wrapped = List.filled_by(10, i => concat([shared, "{i * i}", shared]))
  [
    check("text UUIDs", uuids, Fingerprint { size: 31_746_037, hash: "aeccf1c6cb41cbbf" }),
    check_tight("text UUIDs", uuids, Fingerprint { size: 12_939_783, hash: "12b92b87ae479861" }),
    check("hex hashes", hashes, Fingerprint { size: 35_746_223, hash: "24b4561bbc12fd1f" }),
    check_tight("hex hashes", hashes, Fingerprint { size: 17_689_783, hash: "c5d740ee7d47ff2c" }),
    check("12 digits", accounts, Fingerprint { size: 6_839_120, hash: "1e641e794231aea8" }),
    check_tight("12 digits", accounts, Fingerprint { size: 2_672_399, hash: "70e19aeae4012efc" }),
    check("URLs", urls, Fingerprint { size: 14_106_749, hash: "26c14d0ce3680105" }),
    check_tight("URLs", urls, Fingerprint { size: 631_787, hash: "2da704b615628b3e" }),
    check_tight("numbered keys", keys, Fingerprint { size: 123_814, hash: "0e1d5e0d081b9654" }),
    check("UUIDs and 20 MB", with_a_blob, Fingerprint {
      size: 20_034_199,
      hash: "4e1a75ceae5bbc57",
    }),
    check_tight("UUIDs and 20 MB", with_a_blob, Fingerprint {
      size: 20_015_394,
      hash: "ecd4605006e529f6",
    }),
    check_tight("1 MB at each end", wrapped, Fingerprint {
      size: 2_000_039,
      hash: "564ad2d27eb64243",
    }),
  ]
}

fn text_uuid(edit rng: random.Rng) -> List<u8> { concat(["{uuid.v4(random_bytes(edit rng, 16))}"]) }

fn random_bytes(edit rng: random.Rng, length: Size) -> List<u8> {
  List.filled_by(length, _ => u8(rng.below(256)))
}

// Prints a line of sizes and times, and one for each thing that's wrong.
fn check(
  name: Str,
  items: [List<u8>],
  expected: Fingerprint,
  packing: Packing = :ordinary,
) -> Bool {
  own_size = items.sum(item => item.size)
  started = Clock.monotonic()
  packed = match packing {
    :ordinary => orderless.encode(items)
    :tight => orderless.encode_tight(items)
  }

  encoded = Clock.monotonic()
  restored = orderless.decode(packed, max_items: items.size, max_bytes: own_size)
  decoded = Clock.monotonic()

  sizes = "{own_size.with_commas()} -> {packed.size.with_commas()} bytes"
  times = "encode {(encoded - started).ms()} ms, decode {(decoded - encoded).ms()} ms"
  Console.print("{name}: {sizes}, {times}")

  found = Fingerprint { size: packed.size, hash: codec.hex(sha256.sha256(packed)[..8]) }
  came_back = restored == items.sorted()
  if found != expected {
    Console.print("  WRONG BYTES: expected {expected}, found {found}")
  }

  if not came_back { Console.print("  WRONG ITEMS") }
  stopped = stops_at_half(packed, restored)
  if not stopped { Console.print("  WRONG STOP") }
  found == expected and came_back and stopped
}

fn check_tight(name: Str, items: [List<u8>], expected: Fingerprint) -> Bool {
  check("{name}, tight", items, expected, :tight)
}

// Whether a Reader with room for just half of the different items returns those, and then fails.
fn stops_at_half(packed: [u8], take sorted: List<List<u8>>) -> Bool {
  max_items = sorted.size
  sorted.dedup()
  half = sorted[..sorted.size / 2]
  var found = List<List<u8>>()
  {
    for entry in orderless.Reader.new(packed, max_items, max_bytes: half.sum(item => item.size)) {
      found.push(entry.item)
    }
  } catch orderless.TooManyBytes(_) {
    return found == half
  }

  false
}
