import crc { crc32 }
import test_tabs { css, open_tab }
import ./playing { drawer }
import ./shelves { Shelves }

// Saves and links only hold a deal's number. So if a change to deal.stet fails one of the tests
// that pin the deals, it has changed the games that people saved and shared. Undo the change, and
// don't copy the new answers in.

// Each piece with its taste, and with its owner and partner if it has them.
fn inventory(shelves: Shelves) -> List<Text> {
  everyone.map(id => {
    piece = shelves.piece(id)
    var line =
      "{piece.name} {piece.description()} {piece.taste.first.name} {piece.taste.second.name}"
    if shelves.owners[id] is some(owner) { line.add(", {owner.name} player's") }
    if shelves.partners[id] is some(partner) { line.add(", with {shelves.name(partner)}") }
    line
  })
}

test "cupboard no. 1 has the pieces that it always had" {
  expect inventory(deal(1).shelves) == [
    "Ada small square yellow lid shape size",
    "Boris small square red tub color shape, first player's, with Rita",
    "Clyde small round yellow lid size color, second player's, with Fern",
    "Dot medium round yellow tub size shape",
    "Edna large triangular blue lid shape size",
    "Fern small triangular yellow tub shape color, second player's, with Clyde",
    "Gus large triangular red lid size color, first player's, with Lottie",
    "Hugo medium triangular red tub size shape",
    "Ingrid small triangular red lid size shape",
    "Jarvis large round yellow tub size color",
    "Khalid large square red lid shape size",
    "Lottie large square yellow tub size shape, first player's, with Gus",
    "Midge medium triangular yellow lid shape size",
    "Norma medium square yellow tub shape size",
    "Otis large square blue lid color shape",
    "Pearl small square blue tub shape size",
    "Rita large round red lid shape color, first player's, with Boris",
    "Stew medium triangular blue tub color size, second player's, with Topher",
    "Topher small round blue lid shape size, second player's, with Stew",
    "Tubitha large triangular yellow tub color shape",
  ]
}

// The checksum of the inventories of deals 1 to 1111, then that of the next 1111, and so on.
const checksums: [u32; 9] = [
  1274896480, 2065694701, 206134576, 860585665, 3780113135, 2119916393, 1769666941, 1439508934,
  557101788,
]

test "every deal is fair, varied and in alphabetical order, and is what it always was" {
  set_time_limit(120s)
  batch = each(0..9)
  var checksum: u32 = 0
  for number in batch * 1111 + 1..=(batch + 1) * 1111 {
    shelves = deal(number).shelves
    expect_a_good_deal(shelves)
    checksum = crc32(checksum, inventory(shelves).join("\n"))
  }

  expect checksum == checksums[batch]
}

fn expect_a_good_deal(shelves: Shelves) {
  pieces = shelves.cast.pieces
  expect shelves.score(:first) == shelves.score(:second)
  expect shelves.drawer().size == 12 and shelves.drawer().count(id => shelves.kind(id) == :lid) == 6
  for kind in Kind.all {
    for player in Player.all {
      expect shelves.residents(kind).count(id => shelves.owners[id] == player) == 2
    }
  }

  expect Set.of(pieces.map(it => (it.size, it.shape, it.color))).size == 20
  expect pieces.map(it => it.name) == pieces.map(it => it.name).sorted()
}

expect deal_count == 9 * 1111
expect deal(7) == deal(7) and deal(7) != deal(8)

// The tests above run as native code, and this one runs the page's JavaScript.
test "a link deals the same pieces in a browser" with test_tabs {
  tab = open_tab("/?deal=9999")
  expect drawer(tab).join(" ")
    == "Ada Clyde Edna Ingrid Rita Topher Boris Fern Hugo Norma Pearl Stew"
  expect tab.texts(css(".name-tag.first")).sorted()
    == ["Dot ♥6", "Jarvis ♥4", "Khalid ♥1", "Otis ♥0"]
  expect tab.texts(css(".name-tag.second")).sorted()
    == ["Gus ♥4", "Lottie ♥1", "Midge ♥6", "Tubitha ♥0"]
}
