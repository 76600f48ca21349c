import ./ornaments
import ./test_helpers/sample_ornaments {
  fan_of_ribs, rim_of_beads, rim_of_pores, rim_of_spines, star_of_pores,
}

const bare = Each.by(_ => Shell { ornaments: [], grains: 20 })
const pair = Shell { ornaments: [rim_of_spines, rim_of_pores], grains: 1 }

test "each kind of shell is described" {
  expect description(bare.you) == "Quite plain. The walls are thick, with 20 grains unspent."
  expect description(Shell { ornaments: [fan_of_ribs], grains: 1 })
    == "It bears only a fan of ribs. The walls are delicate, with 1 grain unspent."
  expect description(Shell { ornaments: [fan_of_ribs, rim_of_pores], grains: 0 })
    .starts_with("It bears a fan of ribs and a rim of pores, which don't match. The walls are thin")
  expect description(Shell { ..pair, ornaments: pair.ornaments + [fan_of_ribs, rim_of_beads] })
    .starts_with(
      "A matching set of three, in rims: a rim of spines, a rim of pores and "
        + "a rim of beads. Also a fan of ribs."
    )
}

test "the verdict names the finest set" {
  expect verdict(Each { ..bare, you: pair }, slide: 0)
    == "One matching set is finer than all the others. "
      + "She draws a ring of ink around No. 1: you. After all that dark, you are full of light."
}

test "the verdict says how a tie was broken" {
  adorned = Shell { ornaments: pair.ornaments + [fan_of_ribs], grains: 0 }
  expect verdict(Each { ..bare, you: pair, moon: adorned }, slide: 0)
    .contains("with more ornaments. She draws a ring of ink around No. 5: Little Moon. But")
  expect verdict(Each { ..bare, you: pair, needle: Shell { ..pair, grains: 2 } }, slide: 0)
    .contains("with more glass. She draws a ring of ink around No. 3: Needle. But")
  expect verdict(Each { ..bare, you: pair, ribbon: pair }, slide: 0)
    .contains("just one. She draws a ring of ink around No. 1 and No. 4: you and Ribbon. After")
}

test "a set of four is called perfect, and is named for what it shares" {
  pores = ornaments.catalog().filter(ornament => ornament.stuff == :pores)
  expect description(Shell { ornaments: pores, grains: 0 })
    .starts_with("A perfect set of four, in pores: a rim of pores, a spiral of pores, ")
}

test "a shell with a smaller set plays no part in a tie, however many ornaments it has" {
  adorned = Shell { ornaments: pair.ornaments + [fan_of_ribs], grains: 0 }
  odd = Shell { ornaments: [fan_of_ribs, rim_of_beads, star_of_pores], grains: 9 }

  expect verdict(Each { ..bare, you: pair, needle: odd, moon: adorned }, slide: 0)
    .contains("with more ornaments.")
}

test "the five slides give the same findings, and share no other prose" {
  shells = each(Each { ..bare, you: pair }, Each { ..bare, moon: pair })
  slides = List.filled_by(fall_count, slide => under_the_microscope(shells, slide))
  paragraphs = slides.flat_map(slide => slide.split_text("\n\n").map(part => Text(part)))
  expect Set.of(paragraphs).size == paragraphs.size
  for slide in slides {
    told = slide.replace("\n", " ")
    expect told.count("Quite plain.") == 4 and told.count("A matching pair, in rims") == 1
    expect told.contains("ring of ink around {if shells.you == pair { "No. 1" } else { "No. 5" }}")
  }
}
