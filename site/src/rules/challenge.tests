import ../helpers { ann, anns_deal, bos_plan, friend_who_chose }

fn challenge_from(name: Str) -> Challenge {
  Challenge { deal: anns_deal, friend: friend_who_chose(name, bos_plan) }
}

test "a code reads back as its challenge" (deal: Deal, umbrellas: [Bool; 28], typed: Text) {
  plan = umbrellas.map(is_up => if is_up { Choice.umbrella } else { Choice.accept })
  challenge = Challenge { deal, friend: Friend { name: tidy_name(typed), plan } }
  expect Challenge.read(challenge.code()) == challenge
}

test "a code that's cut short anywhere, or has any character changed, added or lost, is broken" {
  code = challenge_from(each("", "Bo", "<b>Zoë</b> & co")).code()
  for at in 0..code.size {
    (before, after) = (code[..at], code[at + 1..])
    expect Challenge.read(before) is none and Challenge.read("{before}{after}") is none
    for other in "0123456789abcdefABCDEFgz-% é".chars {
      changed = "{before}{other}{after}"
      expect changed == code or Challenge.read(changed) is none
      expect Challenge.read("{before}{other}{code[at..]}") is none
    }
  }
}

test "any bytes with the right CRC are read or refused, and never panic" (bytes: List<u8>) {
  name = Challenge.read(codec.hex(sealed(veiled([version].list() + bytes))))?.friend.name else ""
  expect unicode.grapheme_count(name) <= 20
}

test "a code of an unknown version isn't guessed at" {
  var bytes = challenge_from("Bo").bytes()
  bytes[0] = 2
  expect Challenge.read(codec.hex(sealed(veiled(bytes)))) is none
}

test "a code doesn't show the seeds, the choices or the name, even as hex" {
  challenge = Challenge { deal: anns_deal, friend: ann }
  for telltale in ["326", "10113", "0146", "2781", "0000", codec.hex("Ann")] {
    expect not challenge.code().contains(telltale)
  }
}

test "a name is trimmed, and cut to 20 whole characters" {
  expect tidy_name(" \u{a0}Ann Lee\t") == "Ann Lee" and tidy_name(" \u{3000} ") == ""
  expect tidy_name("  12345678901234567890X") == "12345678901234567890"
  expect tidy_name("1234567890123456789 X") == "1234567890123456789"
  for character in ["ë", "e\u{308}", "🇬🇧", "👨‍👩‍👧‍👦"] {
    expect tidy_name(character.repeat(21)) == character.repeat(20)
  }
}

test "a link that was written by hand can't bring a longer name" {
  expect Challenge.read(challenge_from(" " + "x".repeat(500)).code())?.friend.name == "x".repeat(20)
  heaped = Challenge.read(challenge_from("e" + "\u{308}".repeat(5000)).code())
  expect heaped?.friend.name.size == 999
}
