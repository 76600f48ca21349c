// Ages later, someone with a microscope describes each shell and chooses one.
import ./diatoms { Diatom, Each }
import ./judging { Shell, is_chosen }
import ./ornaments { Theme, finest_theme }
import ./wording { capitalized, inventory, listed, name, names, wrapped }

const ages_later = "~ Eleven million years later ~\n"
  + "The seabed is a white cliff now, with sheep on it. Someone has carried a crumb of it home, "
  + "rinsed it, and set five shells in a row on a slide with a single eyelash. She tilts the "
  + "mirror toward the lamp, and writes."

table specimen(who: Diatom) -> Str {
  :you     => "a small disc, with an attentive look"
  :pillbox => "a stout drum, faintly stained with oil"
  :needle  => "a long sliver, lying slightly ahead of the rest"
  :ribbon  => "a thin band, curled as if to make room"
  :moon    => "a crescent, which seems to be looking back"
}

pub fn under_the_microscope(shells: Each<Shell>) -> Text {
  entries = Diatom.all.map(who => {
    "No. {Int(who) + 1} ({name(who)}): {specimen(who)}. {description(shells.of(who))}"
  })

  wrapped("{ages_later}\n\n{entries.join("\n\n")}\n\n{verdict(shells)}")
}

fn description(shell: Shell) -> Text {
  theme = finest_theme(shell.ornaments)
  in_set = shell.ornaments.filter(ornament => ornament.fits(theme))
  others = shell.ornaments.filter(ornament => not ornament.fits(theme))
  adornment = match in_set.size {
    0 => "Quite plain."
    1 if others.is_empty() => "It bears only {inventory(in_set)}."
    1 => "It bears {inventory(shell.ornaments)}, which don't match."
    else => {
      besides = if others.is_empty() { "" } else { " Also {inventory(others)}." }
      "{capitalized(set_name(theme, in_set.size))}: {inventory(in_set)}.{besides}"
    }
  }

  "{adornment} {walls(shell.grains)}"
}

fn set_name(theme: Theme, size: Int) -> Text {
  count = match size {
    2 => "a matching pair"
    3 => "a matching set of three"
    else => "a perfect set of four"
  }

  match theme {
    :shape(shape) => "{count}, in {shape.name}s"
    :stuff(stuff) => "{count}, in {stuff.name}"
  }
}

fn walls(grains: Int) -> Text {
  match grains {
    0 => "The walls are thin as breath, with not a grain to spare."
    1..=14 => "The walls are delicate, with {grains.with_noun("grain")} unspent."
    else => "The walls are thick, with {grains} grains unspent."
  }
}

fn verdict(shells: Each<Shell>) -> Text {
  chosen = Diatom.all.filter(who => is_chosen(shells, who))
  numbers = listed(chosen.map(who => "No. {Int(who) + 1}"))
  farewell = if chosen.has(:you) {
    "After all that dark, you are full of light."
  } else {
    "But she looks at you once more before she puts out the lamp."
  }

  "{reason(shells, chosen)} She draws a ring of ink around {numbers}: {names(chosen)}. {farewell}"
}

// Says what set the chosen shells apart from the best of the rest.
fn reason(shells: Each<Shell>, chosen: [Diatom]) -> Str {
  [winner] = chosen else return "She looks until her tea is cold, and can't choose just one."
  best = shells.of(winner).merit()
  rest = winner.companions().map(who => shells.of(who).merit())
  if rest.all(merit => merit.matched < best.matched) {
    "One matching set is finer than all the others."
  } else if rest.all(merit => merit.matched < best.matched or merit.ornaments < best.ornaments) {
    "The best sets are equal, so she takes the shell with more ornaments."
  } else {
    "The best shells are equal in sets and in ornaments, so she takes the one with more glass."
  }
}
