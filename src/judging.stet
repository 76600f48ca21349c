// Which shell the microscopist chooses.
import ./diatoms { Diatom, Each }
import ./ornaments { Ornament, Theme, finest_set_size, set_size }
import ./purse { Grains }

pub data Shell { ornaments: List<Ornament>, grains: Grains }

// What is compared, from the most important to the least.
pub data Merit { matched: Int, ornaments: Int, grains: Int }

Merit is Ordered

pub fn Shell.merit(self) -> Merit {
  Merit { matched: finest_set_size(@ornaments), ornaments: @ornaments.size, grains: @grains }
}

// Shells that are equal in every way are chosen together.
pub fn is_chosen(shells: Each<Shell>, who: Diatom) -> Bool {
  claim result == every other: Diatom { not is_finer(shells.of(other), shells.of(who)) }

  // Nobody is passed over who has a larger matching set than the one that's chosen.
  claim if result {
    every other: Diatom {
      every theme: Theme {
        set_size(shells.of(other).ornaments, theme) <= finest_set_size(shells.of(who).ornaments)
      }
    }
  }

  Diatom.all.all(other => shells.of(other).merit() <= shells.of(who).merit())
}

pub spec fn is_finer(a: Shell, b: Shell) -> Bool {
  if finest_set_size(a.ornaments) != finest_set_size(b.ornaments) {
    finest_set_size(a.ornaments) > finest_set_size(b.ornaments)
  } else if a.ornaments.size != b.ornaments.size {
    a.ornaments.size > b.ornaments.size
  } else {
    a.grains > b.grains
  }
}

pub proof fn someone_is_chosen(shells: Each<Shell>) {
  claim is_chosen(shells, :you)
    or is_chosen(shells, :pillbox)
    or is_chosen(shells, :needle)
    or is_chosen(shells, :ribbon)
    or is_chosen(shells, :moon)
}
