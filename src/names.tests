import random
import server/scenarios { Reply }
import ./account { signed_in }
import ./main { play }
import ./pitches { PitchDetails }
import ./vendors { VendorDetails }

// The ways to write each of three characters.
const spellings: List<List<Text>> = [["a", "A"], ["1"], ["é", "É", "e\u{301}", "e\u{200d}\u{301}"]]

const spaces: List<Text> = [" ", "\t", "\u{a0}", "\u{2009}", "\u{202f}", "\u{3000}"]

const invisibles: List<Text> = [
  "", "\u{1}", "\u{7f}", "\u{ad}", "\u{34f}", "\u{200b}", "\u{200e}", "\u{202a}", "\u{2060}",
  "\u{2800}", "\u{3164}", "\u{fe0f}", "\u{feff}", "\u{fff9}", "\u{e0041}",
]

// Two characters as they're typed, and what a reader makes of them.
data Drawn { typed: Text, characters: (Int, Int), has_gap: Bool }

fn one_of(edit rng: random.Rng, choices: [Text]) -> Text { choices[rng.below(choices.size)] }

fn draw(edit rng: random.Rng) -> Drawn {
  (first, second, has_gap) = (rng.below(3), rng.below(3), rng.below(2) == 0)
  gap: List<Text> = if has_gap { spaces } else { invisibles }
  parts = [
    spaces + invisibles,
    spellings[first],
    invisibles,
    gap,
    spellings[second],
    spaces + invisibles,
  ]
  var typed = ""
  for choices in parts { typed.add(one_of(edit rng, choices)) }
  Drawn { typed, characters: (first, second), has_gap }
}

fn is_saved(reply: Reply) -> Bool {
  expect reply.status() is 200 | 400
  reply.status() == 200
}

test "a name or a badge is refused exactly when a reader would take it for an earlier one" (
  seed: u64,
) with scenarios {
  play(() => {
    office = signed_in("admin")
    var rng = random.new(seed), earlier = List<Drawn>()
    for turn in 0..10 {
      drawn = draw(edit rng)
      alike = earlier.filter(it => it.characters == drawn.characters)
      pitch = Server.pitches.add(PitchDetails { name: drawn.typed })
      badge = Server.vendors.add(VendorDetails { name: "Vendor {turn}", badge: drawn.typed })
      name = Server.vendors.add(VendorDetails { name: drawn.typed })
      expect is_saved(office.post_call(pitch)) == alike.is_empty()
      expect is_saved(office.post_call(badge)) == alike.is_empty()
      expect is_saved(office.post_call(name)) == alike.all(it => it.has_gap != drawn.has_gap)
      earlier.push(drawn)
    }
  })
}

// Turkish pairs these differently from other languages, so they're left as they are.
expect unspaced_key("Işık") != unspaced_key("IŞIK") and key("İpek") != key("ipek")
