// Ages later, someone with a microscope describes each shell and chooses one.
import ./diatoms { Diatom, Each }
import ./judging { Shell, is_chosen }
import ./ornaments { Theme, finest_theme }
import ./wording { capitalized, inventory, listed, name, names, wrapped }
import ./fall_index { FallIndex, fall_count }

// A season's five slides are one story, and a single fall has just the first.
const settings: [Str; fall_count] = [
  "~ Eleven million years later ~\n"
    + "The seabed is a white cliff now, with sheep on it. Someone has carried a crumb of it home, "
    + "rinsed it, and set five shells in a row on a slide with a single eyelash. She tilts the "
    + "mirror toward the lamp, and writes.",
  "~ Eleven million years later, and a day ~\n"
    + "She has been back to the cliff for a second crumb, from a hand's breadth higher. It's a "
    + "different spring's snow, and yet here are the same five, lying together. She sets them in "
    + "the same order, frowns, and turns the page.",
  "~ Eleven million years later, in the rain ~\n"
    + "The third crumb came home in her glove, and her boots are steaming by the stove. This time "
    + "she goes looking for the five, and they are there. Twice might have been chance. She rules "
    + "some columns, and trims the wick.",
  "~ Eleven million years later, past midnight ~\n"
    + "The Society has written to say that diatoms do not keep company. She has folded the letter "
    + "under the short leg of the table, which is much steadier now. On the fourth slide she "
    + "greets each of you by name.",
  "~ Eleven million years later, at the end of summer ~\n"
    + "The last crumb is from the very top, among the roots of the grass, and a sheep watched her "
    + "take it. There is one clean slide left in the box. She lays the five of you on it more "
    + "slowly than she needs to.",
]

table specimens(who: Diatom) -> [Str; fall_count] {
  :you     => [
    "a small disc, with an attentive look",
    "the small disc again, or its twin",
    "the disc, as attentive as ever",
    "my disc, which I think has been expecting me",
    "the small disc, attentive to the last",
  ]
  :pillbox => [
    "a stout drum, faintly stained with oil",
    "another drum, with the very same stain",
    "the drum, who has seen slides before",
    "the old drum, unimpressed by the Society",
    "the stout drum, asleep or pretending",
  ]
  :needle  => [
    "a long sliver, lying slightly ahead of the rest",
    "a sliver, which has crept ahead again",
    "the sliver, first out of the rinse",
    "the sliver, who dislikes being third in the row",
    "the long sliver, straining for the edge of the glass",
  ]
  :ribbon  => [
    "a thin band, curled as if to make room",
    "a band like yesterday's, half behind a bubble",
    "the band, found last and with apologies",
    "the shy band, uncurling a little",
    "the thin band, lying at her full length for once",
  ]
  :moon    => [
    "a crescent, which seems to be looking back",
    "a crescent, and again I feel observed",
    "the crescent, who knew that I would come",
    "the crescent, keeping notes of her own",
    "the crescent, whose gaze I shall miss",
  ]
}

table farewells(are_you_chosen: Bool) -> [Str; fall_count] {
  true  => [
    "After all that dark, you are full of light.",
    "She leaves you under the lens all night, where the moon can find you.",
    "The rain runs down the window, and you shine as if you remembered it.",
    "She draws you on the back of the Society's envelope, larger than a plate.",
    "The last of the evening comes in at the mirror, and all of it is yours.",
  ]
  false => [
    "But she looks at you once more before she puts out the lamp.",
    "Beside your number she puts a small question mark, and goes up to bed.",
    "Still, it's you that she thinks of while her boots dry.",
    "She tells you that there's one crumb more, and feels a little foolish.",
    "Then she moves the slide back to you, for no reason that she writes down.",
  ]
}

pub fn under_the_microscope(shells: Each<Shell>, slide: FallIndex) -> Text {
  entries = Diatom.all.map(who => {
    "No. {Int(who) + 1} ({name(who)}): {specimens(who)[slide]}. {description(shells.of(who))}"
  })

  wrapped("{settings[slide]}\n\n{entries.join("\n\n")}\n\n{verdict(shells, slide)}")
}

fn description(shell: Shell) -> Text {
  theme = finest_theme(shell.ornaments)
  in_set = shell.ornaments.filter(ornament => ornament.fits(theme))
  others = shell.ornaments.filter(ornament => not ornament.fits(theme))
  adornment = match in_set.size {
    0 => "Quite plain."
    1 if others.is_empty() => "It bears only {inventory(in_set)}."
    1 => "It bears {inventory(shell.ornaments)}, which don't match."
    else => {
      besides = if others.is_empty() { "" } else { " Also {inventory(others)}." }
      "{capitalized(set_name(theme, in_set.size))}: {inventory(in_set)}.{besides}"
    }
  }

  "{adornment} {walls(shell.grains)}"
}

fn set_name(theme: Theme, size: Int) -> Text {
  count = match size {
    2 => "a matching pair"
    3 => "a matching set of three"
    else => "a perfect set of four"
  }

  match theme {
    :shape(shape) => "{count}, in {shape.name}s"
    :stuff(stuff) => "{count}, in {stuff.name}"
  }
}

fn walls(grains: Int) -> Text {
  match grains {
    0 => "The walls are thin as breath, with not a grain to spare."
    1..=14 => "The walls are delicate, with {grains.with_noun("grain")} unspent."
    else => "The walls are thick, with {grains} grains unspent."
  }
}

fn verdict(shells: Each<Shell>, slide: FallIndex) -> Text {
  chosen = Diatom.all.filter(who => is_chosen(shells, who))
  numbers = listed(chosen.map(who => "No. {Int(who) + 1}"))
  farewell = farewells(chosen.has(:you))[slide]
  "{reason(shells, chosen)} She draws a ring of ink around {numbers}: {names(chosen)}. {farewell}"
}

// Says what set the chosen shells apart from the best of the rest.
fn reason(shells: Each<Shell>, chosen: [Diatom]) -> Str {
  [winner] = chosen else return "She looks until her tea is cold, and can't choose just one."
  best = shells.of(winner).merit()
  rest = winner.companions().map(who => shells.of(who).merit())
  if rest.all(merit => merit.matched < best.matched) {
    "One matching set is finer than all the others."
  } else if rest.all(merit => merit.matched < best.matched or merit.ornaments < best.ornaments) {
    "The best sets are equal, so she takes the shell with more ornaments."
  } else {
    "The best shells are equal in sets and in ornaments, so she takes the one with more glass."
  }
}
