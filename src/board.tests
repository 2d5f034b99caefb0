import ./racks { Place }

// Draws the neighbors of a place in a full warehouse: a line for each level from the top down, and
// a group for each aisle. Both sides, and every slot of a beam, have to agree.
fn picture(place: Place, nearby: Nearby) -> Text {
  var board = Board { nearby, extent: Extent { aisles: 4, depths: 7, levels: 6, slots: 3 } }
  near = board.neighborhood(place).flat_map(block => block.places())
  var lines = List<Text>()
  for level in reverse 0..6 {
    var line = ""
    for aisle in 0..4 {
      for depth in 0..7 {
        is_near = near.has(Place { aisle, depth, side: :left, level })
        for side in Side.all {
          for slot in 0..3 {
            expect near.has(Place { aisle, depth, side, level, slot }) == is_near
          }
        }

        line.add(if is_near { "#" } else { "." })
      }

      line.add(" ")
    }

    lines.push(line.trim())
  }

  lines.join("\n")
}

test "nearby is the whole bay, the bays around it, and the same spot in the next aisles" {
  expect picture(Place { aisle: 1, depth: 3, side: :left, level: 1, slot: each(0..3) }, Nearby {})
    == """
      ....... ...#... ....... .......
      ....... ...#... ....... .......
      ....... .#####. ....... .......
      ....... .#####. ....... .......
      ...#... .#####. ...#... .......
      ....... .#####. ....... .......
      """
}

test "a corner has neighbors only inside the warehouse" {
  corner = Place { aisle: 0, depth: 0, side: :right, level: 5 }
  expect picture(corner, Nearby { bays: 3, levels: 1 }) == """
    ####... #...... ....... .......
    ####... ....... ....... .......
    #...... ....... ....... .......
    #...... ....... ....... .......
    #...... ....... ....... .......
    #...... ....... ....... .......
    """
}

test "a place's neighbors are the nearby ones that have numbers" {
  here = Place { aisle: 0, depth: 0, side: :left, level: 0 }
  across = Place { ..here, side: :right }
  var board = Board.new(Nearby {})
  board.put(here, :two(1, 2))
  board.put(across, :two(3, 4))
  board.put(Place { ..here, depth: 3 }, :two(1, 2))
  expect Set.of(board.neighbors(here)) == Set.of([Neighbor { place: across, check: :two(3, 4) }])
}

type Position = Int where 0 <= it <= 3

test "a block's numbered places come in the same order, however full the board is" (
  spots: List<(Position, Position, Side, Position, Position)>,
) {
  var board = Board.new(Nearby { bays: 1, levels: 1 })
  for (aisle, depth, side, level, slot) in spots {
    check = Check.three(u8(aisle + 2 * slot), u8(depth + 4 * Int(side)), u8(level + 4))
    _ = board.displace(Place { aisle, depth, side, level, slot }, check)
  }

  for place, _ in board.checks {
    for block in board.neighborhood(place) {
      expect board.places_to_try(block).filter(each => board.checks.has(each))
        == block.places().filter(each => board.checks.has(each))
    }
  }
}
