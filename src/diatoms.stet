// The five who fall together.

pub type Diatom = you | pillbox | needle | ribbon | moon

// One value for each diatom.
pub data Each<T> { you: T, pillbox: T, needle: T, ribbon: T, moon: T }

pub inline fn Each.by<T>(value_for: fn(Diatom) -> T) -> Each<T> {
  Each {
    you: value_for(:you),
    pillbox: value_for(:pillbox),
    needle: value_for(:needle),
    ribbon: value_for(:ribbon),
    moon: value_for(:moon),
  }
}

pub fn Each.of<T: Copy>(self, who: Diatom) -> T {
  match who {
    :you => @you
    :pillbox => @pillbox
    :needle => @needle
    :ribbon => @ribbon
    :moon => @moon
  }
}

// Nearly every claim reads an Each through `of`, and would share a mix-up in it.
pub proof fn each_has_its_own(values: Each<Int>) {
  claim values == Each {
    you: values.of(:you),
    pillbox: values.of(:pillbox),
    needle: values.of(:needle),
    ribbon: values.of(:ribbon),
    moon: values.of(:moon),
  }
}

pub fn Diatom.companions(self) -> List<Diatom> {
  claim every other: Diatom { result.has(other) == (other != self) }

  Diatom.all.filter(other => other != self)
}

expect Each.by(who => who.name.size).of(:needle) == 6
expect Diatom.needle.companions() == [:you, :pillbox, :ribbon, :moon]
