import ./ornaments { Shape, Stuff }

const bare = Each.by(_ => Shell { ornaments: [], grains: 60 })

fn shell(parts: [(Shape, Stuff)], grains: Grains) -> Shell {
  Shell { ornaments: parts.map(((shape, stuff)) => Ornament { shape, stuff }), grains }
}

fn chosen(shells: Each<Shell>) -> List<Diatom> { Diatom.all.filter(who => is_chosen(shells, who)) }

test "a matching pair is finer than three odd ornaments and a full purse" {
  needle = shell([(:rim, :pores), (:fan, :pores)], 0)
  you = shell([(:rim, :spines), (:star, :ribs), (:fan, :beads)], 50)
  expect chosen(Each { ..bare, needle, you }) == [:needle]
}

test "between equal sets, more ornaments count before more glass" {
  needle = shell([(:rim, :pores), (:fan, :pores)], 30)
  moon = shell([(:star, :spines), (:star, :ribs), (:fan, :beads)], 0)
  expect chosen(Each { ..bare, needle, moon }) == [:moon]
}

test "then the glass that's left decides, and an exact tie is shared" {
  needle = shell([(:rim, :pores)], 3)
  expect chosen(Each { ..bare, needle, you: shell([(:fan, :ribs)], 4) }) == [:you]
  expect chosen(Each { ..bare, needle, you: shell([(:fan, :ribs)], 3) }) == [:you, :needle]
}
