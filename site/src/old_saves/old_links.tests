// A challenge link must work in every later version. These are codes as the page made them in
// January 2027, which were also worked out separately from the layout in challenge.stet.
//
// NEVER UPDATE THESE CODES OR THEIR CHALLENGES TO SUIT A CHANGE. People have sent links like them.
import ../helpers { friend_who_chose }
import ../rules/challenge { Challenge }
import ../rules/rival { Deal }

fn challenge(almanac_seed: Int, shuffle_seed: Int, name: Str, plan: Str) -> Challenge {
  Challenge { deal: Deal { almanac_seed, shuffle_seed }, friend: friend_who_chose(name, plan) }
}

test "never update this: an old link carries the same challenge" {
  expect Challenge.read("5800a74ef59c43ebd738df862dd47b0548769d890c4ddd34cd7b67d7")
    == challenge(326, 10113, "Ann", "UAAUAUUAUUUAUUAAAUAUAAAUAUUA")
  expect Challenge.read(
    "5800a74ef59c43ebd738df862dd47b05487017be6530d1645bc78c5da16b89ac19c6a74dbafae054c7"
  ) == challenge(326, 10113, "<b>Zoë</b> & co", "AAAAAAAAAAAAAAAAAAAAAAAAAAAA")
  expect Challenge.read("5800a74ef5a7d9236e38df862df9b4674b7ac4f00e98e21b65")
    == challenge(999999999, 768558466, "", "UUAUAUUAAUUUAAUAUUAAUAUUAUAU")
}
