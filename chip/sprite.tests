fn picture(sprite: Sprite) -> List<Text> {
  List.filled_by(sprite.height, y => {
    List
      .filled_by(sprite.width, x => match sprite.pixel(x, y) {
        none => " "
        some(0) => "."
        some(1) => "#"
        some(_) => "+"
      })
      .join("")
  })
}

fn lettered(label: Str) -> List<Text> { picture(Sprite.signboard(label, board: 0, ink: 1)) }

test "a signboard has its label on a post" {
  rows = lettered("Up 4>")
  expect rows.size == 17 and rows[16] == rows[9]
  expect rows[..10] == [
    "+++++++++++++++++++++++",
    "+.....................+",
    "+.#.#.##......#.#.#...+",
    "+.#.#.#.#.....#.#..#..+",
    "+.#.#.##......###...#.+",
    "+.#.#.#.........#..#..+",
    "+.###.#.........#.#...+",
    "+.....................+",
    "+++++++++++++++++++++++",
    "          +++          ",
  ]
}

const in_font = "ABCDEFGHIJKLMNOPQRSTUVWXYZ0123456789 -.'<>,/()"

test "no two characters look alike" {
  expect Set.of(in_font.char_list().map(each => lettered("{each}"))).size == 46
}

test "each letter, digit and punctuation sign has its own fixed shape" {
  expect lettered("ABCDEFGHIJKLMNOPQRSTU")[2..7] == [
    "+..#..##...##.##..###.###..##.#.#.###...#.#.#.#...#.#.##...#..##...#..##...##.###.#.#.+",
    "+.#.#.#.#.#...#.#.#...#...#...#.#..#....#.#.#.#...###.#.#.#.#.#.#.#.#.#.#.#....#..#.#.+",
    "+.###.##..#...#.#.##..##..#.#.###..#....#.##..#...###.#.#.#.#.##..#.#.##...#...#..#.#.+",
    "+.#.#.#.#.#...#.#.#...#...#.#.#.#..#..#.#.#.#.#...#.#.#.#.#.#.#...###.#.#...#..#..#.#.+",
    "+.#.#.##...##.##..###.#....##.#.#.###..#..#.#.###.#.#.#.#..#..#....##.#.#.##...#..###.+",
  ]

  expect lettered("VWXYZ0123456789 -.'<>")[2..7] == [
    "+.#.#.#.#.#.#.#.#.###.###..#..##..##..#.#.###..##.###.###.###..............#....#.#...+",
    "+.#.#.#.#.#.#.#.#...#.#.#.##....#...#.#.#.#...#.....#.#.#.#.#..............#...#...#..+",
    "+.#.#.###..#...#...#..#.#..#...#...#..###.##..###..#..###.###.....###.........#.....#.+",
    "+.#.#.###.#.#..#..#...#.#..#..#.....#...#...#.#.#..#..#.#...#..................#...#..+",
    "+..#..#.#.#.#..#..###.###.###.###.##....#.##..###..#..###.##...........#........#.#...+",
  ]

  expect lettered(",/()")[2..7] == [
    "+.......#..#...#..+",
    "+.......#.#.....#.+",
    "+......#..#.....#.+",
    "+..#..#...#.....#.+",
    "+.#...#....#...#..+",
  ]
}

// Each spelling, and the characters that are drawn that way. The accented letters were listed with
// Python's unicodedata.
const respelled: List<(Text, Text)> = [
  ("A", "ÀÁÂÃÄÅàáâãäåĀāĂăĄą"),
  ("C", "ÇçĆćĈĉĊċČč"),
  ("D", "Ďď"),
  ("E", "ÈÉÊËèéêëĒēĔĕĖėĘęĚě"),
  ("G", "ĜĝĞğĠġĢģ"),
  ("H", "Ĥĥ"),
  ("I", "ÌÍÎÏìíîïĨĩĪīĬĭĮįİ"),
  ("J", "Ĵĵ"),
  ("K", "Ķķ"),
  ("L", "ĹĺĻļĽľ"),
  ("N", "ÑñŃńŅņŇň"),
  ("O", "ÒÓÔÕÖòóôõöŌōŎŏŐő"),
  ("R", "ŔŕŖŗŘř"),
  ("S", "ŚśŜŝŞşŠš"),
  ("T", "ŢţŤť"),
  ("U", "ÙÚÛÜùúûüŨũŪūŬŭŮůŰűŲų"),
  ("W", "Ŵŵ"),
  ("Y", "ÝýÿŶŷŸ"),
  ("Z", "ŹźŻżŽž"),
  ("AE", "Ææ"),
  ("OE", "Œœ"),
  ("TH", "Þþ"),
  ("O", "Øø"),
  ("L", "Łł"),
  ("D", "ĐđÐð"),
  ("SS", "ß"),
  ("I", "ı"),
  ("'", "’"),
]

// Returns every character that's accepted, with what it's drawn as.
fn spellings() -> Map<Char, Text> {
  var all = Map<Char, Text>()
  for character in in_font.chars {
    all[character] = "{character}"
    all[character.lower_ascii()] = "{character}"
  }

  for (plain, characters) in respelled {
    for character in characters.chars { all[character] = plain }
  }

  for code in 0x300..=0x36f { all[Char.of(u32(code)) else panic("it's an accent")] = "" }
  all
}

test "each character in Unicode is drawn as it's spelled, or else refused by name" {
  accepted = spellings()
  for code in 0..=0x10_ffff {
    character = Char.of(u32(code)) else continue
    if accepted.get(character) is some(plain) {
      expect lettered("<{character}{character}>") == lettered("<{plain}{plain}>")
    } else {
      expect Sprite.signboard("{character}") fails BadSprite.unknown_character(character)
    }
  }
}

test "a label's width counts the letters that are drawn" {
  expect Sprite.signboard("e\u{301}".repeat(1023)).width == 4095
  expect Sprite.signboard("ß".repeat(512)) fails :bad_side(4099)
}

test "a place name is drawn in plain letters" {
  (name, plain) = each(
    ("Hütte", "Hutte"),
    ("Hu\u{308}tte", "Hutte"),
    ("CRÊT", "cret"),
    ("Glâne", "Glane"),
    ("Großglockner", "Grossglockner"),
    ("Łódź", "Lodz"),
    ("Tromsø", "Tromso"),
    ("Þórsmörk", "Thorsmork"),
    ("Devil’s", "Devil's"),
  )
  expect lettered(name) == lettered(plain)
  expect Sprite.signboard("Großglockner").width == 55
}

test "a label may have commas, slashes and brackets" {
  expect Sprite.signboard("Summit 2,962 m").width == 59
  expect lettered("Summit 2,962 m") != lettered("Summit 2.962 m")
  expect Sprite.signboard("Bozen/Bolzano").width == 55
  expect Sprite.signboard("Lake (north)").width == 51
}

test "a label may be empty, but can't lose a letter or outgrow a sprite" {
  expect Sprite.signboard("").width == 3
  expect Sprite.signboard("B&B") fails :unknown_character('&')
  expect Sprite.signboard("2×4") fails :unknown_character('×')
  expect Sprite.signboard("Москва") fails :unknown_character('М')
  expect Sprite.signboard("A".repeat(1024)) fails :bad_side(4099)
}

test "pixels that aren't one rectangle are refused" {
  expect picture(Sprite.new(2, [0, none, 1, 2])) == [". ", "#+"]
  expect Sprite.new(2, [0, 0, 0]) fails :ragged
  expect Sprite.new(2, []) fails :bad_side(0)
  expect Sprite.new(-1, [0]) fails :bad_side(-1)
}
