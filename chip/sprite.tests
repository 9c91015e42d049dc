fn picture(sprite: Sprite) -> List<Text> {
  List.filled_by(sprite.height, y => {
    List
      .filled_by(sprite.width, x => match sprite.pixel(x, y) {
        none => " "
        some(0) => "."
        some(1) => "#"
        some(_) => "+"
      })
      .join("")
  })
}

test "a signboard has its label on a post" {
  rows = picture(Sprite.signboard("Up 4>", board: 0, ink: 1))
  expect rows.size == 17 and rows[16] == rows[9]
  expect rows[..10] == [
    "+++++++++++++++++++++++",
    "+.....................+",
    "+.#.#.##......#.#.#...+",
    "+.#.#.#.#.....#.#..#..+",
    "+.#.#.##......###...#.+",
    "+.#.#.#.........#..#..+",
    "+.###.#.........#.#...+",
    "+.....................+",
    "+++++++++++++++++++++++",
    "          +++          ",
  ]
}

test "no two characters look alike" {
  characters = "ABCDEFGHIJKLMNOPQRSTUVWXYZ0123456789 -.'<>".char_list()
  expect Set.of(characters.map(each => picture(Sprite.signboard("{each}", 0, 1)))).size == 42
}

fn lettered(label: Str) -> List<Text> { picture(Sprite.signboard(label, board: 0, ink: 1)) }

test "a place name is drawn in plain letters" {
  (name, plain) = each(
    ("Hütte", "Hutte"),
    ("Hu\u{308}tte", "Hutte"),
    ("CRÊT", "cret"),
    ("Glâne", "Glane"),
    ("Großglockner", "Grossglockner"),
    ("Łódź", "Lodz"),
    ("Tromsø", "Tromso"),
    ("Þórsmörk", "Thorsmork"),
    ("Devil’s", "Devil's"),
  )
  expect lettered(name) == lettered(plain)
  expect Sprite.signboard("Großglockner").width == 55
}

test "a label may have commas, slashes and brackets" {
  expect Sprite.signboard("Summit 2,962 m").width == 59
  expect lettered("Summit 2,962 m") != lettered("Summit 2.962 m")
  expect Sprite.signboard("Bozen/Bolzano").width == 55
  expect Sprite.signboard("Lake (north)").width == 51
}

test "a label may be empty, but can't lose a letter or outgrow a sprite" {
  expect Sprite.signboard("").width == 3
  expect Sprite.signboard("B&B") fails :unknown_character('&')
  expect Sprite.signboard("2×4") fails :unknown_character('×')
  expect Sprite.signboard("Москва") fails :unknown_character('М')
  expect Sprite.signboard("A".repeat(1024)) fails :bad_side(4099)
}

test "pixels that aren't one rectangle are refused" {
  expect picture(Sprite.new(2, [0, none, 1, 2])) == [". ", "#+"]
  expect Sprite.new(2, [0, 0, 0]) fails :ragged
  expect Sprite.new(2, []) fails :bad_side(0)
  expect Sprite.new(-1, [0]) fails :bad_side(-1)
}
