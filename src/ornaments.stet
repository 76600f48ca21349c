// The ornaments, and what makes a matching set of them.

pub type Shape = rim | spiral | star | fan
pub type Stuff = spines | pores | ribs | beads

// There is one ornament for each shape and stuff, such as a rim of spines.
pub data Ornament { shape: Shape, stuff: Stuff }

// What the ornaments in a matching set have in common.
pub type Theme = shape(Shape) | stuff(Stuff)

pub fn catalog() -> List<Ornament> {
  claim every later in 0..result.size {
    every at in 0..later { result[at] != result[later] }
  }

  Shape.all.flat_map(shape => Stuff.all.map(stuff => Ornament { shape, stuff }))
}

pub fn Ornament.fits(self, theme: Theme) -> Bool {
  match theme {
    :shape(shape) => @shape == shape
    :stuff(stuff) => @stuff == stuff
  }
}

pub fn set_size(shell: [Ornament], theme: Theme) -> Int {
  claim result == shell.count(ornament => {
    theme == :shape(ornament.shape) or theme == :stuff(ornament.stuff)
  })

  shell.count(ornament => ornament.fits(theme))
}

const themes: [Theme; 8] = [
  :shape(:rim),
  :shape(:spiral),
  :shape(:star),
  :shape(:fan),
  :stuff(:spines),
  :stuff(:pores),
  :stuff(:ribs),
  :stuff(:beads),
]

// Returns the theme of the shell's largest matching set.
pub fn finest_theme(shell: [Ornament]) -> Theme {
  claim every theme: Theme { set_size(shell, theme) <= set_size(shell, result) }

  var finest = themes[0]
  for theme in themes {
    if set_size(shell, theme) > set_size(shell, finest) { finest = theme }
  }

  finest
}

pub fn finest_set_size(shell: [Ornament]) -> Int {
  // The shell has a set of this size, and none larger.
  claim any theme: Theme { set_size(shell, theme) == result }
  claim every theme: Theme { set_size(shell, theme) <= result }

  set_size(shell, finest_theme(shell))
}
