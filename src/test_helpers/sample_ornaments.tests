// Names the ornaments that tests use.
import ../ornaments { Ornament }

pub const rim_of_spines = Ornament { shape: :rim, stuff: :spines }
pub const rim_of_pores = Ornament { shape: :rim, stuff: :pores }
pub const rim_of_beads = Ornament { shape: :rim, stuff: :beads }
pub const star_of_pores = Ornament { shape: :star, stuff: :pores }
pub const fan_of_pores = Ornament { shape: :fan, stuff: :pores }
pub const fan_of_ribs = Ornament { shape: :fan, stuff: :ribs }
