// Tells the fall as the player sees it. Everything here comes from the player's View.
import ./diatoms { Diatom }
import ./ornaments { Ornament, Shape, Stuff, finest_set_size }
import ./purse { Bearing, Guise, Purse, Trick }
import ./view { Offer, Sighting, View, depth_count }
import ./wording { capitalized, listed, name, names, ornament_name, wrapped }

const waters: [(Int, Str); depth_count] = [
  (5, "The sun lies in pieces on the roof of the sea. Every piece finds you."),
  (20, "Red is the first color to leave. Nobody sees it go."),
  (45, "A shoal of anchovies opens around you, and closes again like a thought."),
  (80, "The warm water ends here, all at once, as at the edge of a blanket."),
  (130, "Green has gone home. What's left is a blue with nothing behind it."),
  (200, "This is the last light that you could have lived on. It is very pretty."),
  (350, "Noon is a rumor, passed down from one speck to the next."),
  (600, "Lanternfish rise past you to their supper, each carrying its own evening."),
  (1000, "Now there is no difference between day and night, and it's a kind of rest."),
  (1700, "A whale speaks, a long way off. You feel it in every pore."),
  (2600, "It is snowing. It has always been snowing here, and you are the snow."),
  (3800, "The cold has stopped deepening. Something wide and soft is waiting below."),
]

table look_of(shape: Shape, stuff: Stuff) -> Str {
  :rim    | :spines => "like the lashes of a sleeping eye"
  :rim    | :pores  => "a ring of windows for a round house"
  :rim    | :ribs   => "crimped like the edge of a pie"
  :rim    | :beads  => "like dew that has agreed to stay"
  :spiral | :spines => "a staircase for something very small"
  :spiral | :pores  => "winding in toward a secret"
  :spiral | :ribs   => "a whirlpool, holding still"
  :spiral | :beads  => "each a little shyer than the last"
  :star   | :spines => "a rumor of frost, from a world with air"
  :star   | :pores  => "made entirely of what's been left out"
  :star   | :ribs   => "vaulted like a drowned chapel"
  :star   | :beads  => "a constellation that you could wear"
  :fan    | :spines => "combing the current as it goes"
  :fan    | :pores  => "fine enough to sieve the light"
  :fan    | :ribs   => "always opening, and never quite open"
  :fan    | :beads  => "like a breath let out and kept"
}

// What is said before the player bids.
pub fn offering(view: View, offer: Offer) -> Text {
  require view.sales.size < depth_count

  depth = view.sales.size
  (meters, water) = waters[depth]
  ornament = offer.ornament
  var lines: List<Text> = [
    "~ {meters.with_commas()} meters down ({depth + 1} of {depth_count}) ~",
    water,
    "",
    "Here is a {ornament_name(ornament)}, {look_of(ornament.shape, ornament.stuff)}."
      + matches(view, ornament),
  ]

  lines.push(match offer.next {
    some(next) => "Farther down glimmers a {ornament_name(next)}.{matches(view, next)}"
    none => "Nothing glimmers below it. This is the last."
  })

  wrapped(lines.join("\n"))
}

// Says whose finest set the ornament would enlarge, as a sentence to follow another.
fn matches(view: View, ornament: Ornament) -> Text {
  var clauses = List<Text>()
  for (size, set) in [(4, "a set of four"), (3, "a set of three"), (2, "a pair")] {
    suited = Diatom.all.filter(who => {
      shell = view.shell(who)
      finest_set_size(shell) < size and finest_set_size(shell + [ornament]) == size
    })

    if not suited.is_empty() { clauses.push("{set} for {names(suited)}") }
  }

  if clauses.is_empty() { "" } else { " It would make {clauses.join(", or ")}." }
}

pub fn prompt(purse: Purse) -> Text {
  choices = match purse.guise {
    :plain => "Your bid? (You may add oil or speck.)"
    :fresh(:oil) => "The oil holds you up. Your bid?"
    :fading(:oil) => "The oil is nearly gone. Your bid?"
    :fresh(:speck) => "The speck draws you down. Your bid?"
    :fading(:speck) => "The speck is nearly gone. Your bid?"
  }

  "You have {purse.grains.with_noun("grain")}. {choices}"
}

// What is said after an auction: who won, and where everyone floats now.
pub fn aftermath(before: View, after: View) -> Text {
  require not after.sales.is_empty()

  sale = after.sales.last() else panic("there has been an auction")
  prize = ornament_name(sale.ornament)
  paid = before.purse.grains - after.purse.grains
  outcome = match sale.winner {
    none => "Nobody bids. The {prize} turns over once, and is gone."
    some(:you) =>
      "The {prize} is yours, for {paid.with_noun("grain")}. It fits as if it had grown there."
    some(rival) => "The {prize} goes to {name(rival)}, {manner_of(rival, after.shell(rival).size)}."
  }

  wrapped("{outcome}{trick_line(before.purse.guise, after.purse.guise)}\n\n")
    + positions(after.latest(), before.latest(), after.sales.size)
}

// This depends only on how many ornaments the winner has, so it gives no hint of the price.
table manner_of(winner: Diatom, ornament_count: Int) -> Str {
  :pillbox | 1 => "who says that they made them better in his day"
  :pillbox | 2 => "who pretends to have been asleep"
  :pillbox | _ => "who creaks with satisfaction"
  :needle  | 1 => "who looks at once to see who's behind her"
  :needle  | 2 => "who wears it like a medal"
  :needle  | _ => "who is counting, and wants it known"
  :ribbon  | 1 => "who apologizes to everyone"
  :ribbon  | 2 => "who ripples from end to end"
  :ribbon  | _ => "who hadn't dared to hope"
  _        | 1 => "who says nothing, and goes on watching"
  _        | 2 => "who seems to have known that it would"
  _        | _ => "who turns so that you can all see it"
}

table trick_line(before: Guise, after: Guise) -> Str {
  _               | :fresh(:oil)   => " You draw in a drop of oil, and grow light."
  _               | :fresh(:speck) => " You catch hold of a falling speck, and grow heavy."
  :fading(:oil)   | _              => " The last of your oil slips away."
  :fading(:speck) | _              => " The last of your speck crumbles."
  _               | _              => ""
}

pub table place(bearing: Bearing) -> Str {
  :far_above  => "far above"
  :well_above => "well above"
  :just_above => "just above"
  :level      => "level with"
  :just_below => "just below"
  :well_below => "well below"
  :far_below  => "far below"
}

// Each bearing has a phrase for the sunlit water, the twilight and the dark. A phrase that calls a
// diatom something has to agree with how many float there.
table flourishes(bearing: Bearing, count: Int) -> [Str; 3] {
  :far_above  | 1 => ["lost in the dazzle", "dust on the last of the blue", "almost a memory"]
  :far_above  | _ => ["lost in the dazzle", "dust on the last of the blue", "almost memories"]
  :well_above | 1 => ["edged with sun", "dark against the blue", "a faint chime overhead"]
  :well_above | _ => ["edged with sun", "dark against the blue", "faint chimes overhead"]
  :just_above | _ => ["shading you a little", "near enough to count pores", "stirring your water"]
  :level      | _ => ["glint for glint", "grain for grain", "keeping you company"]
  :just_below | _ => ["in your small shadow", "catching what light you drop", "felt more than seen"]
  :well_below | 1 => ["green with distance", "going gray", "a tremor in the cold"]
  :well_below | _ => ["green with distance", "going gray", "tremors in the cold"]
  :far_below  | 1 => ["a spark in the deep", "already in the night", "only a wake to follow"]
  :far_below  | _ => ["sparks in the deep", "already in the night", "only wakes to follow"]
}

// Gives a line to each place where someone floats, from the highest to the lowest. Only a change
// gets a flourish.
pub fn positions(now: Sighting, earlier: Sighting?, depth: Size) -> Text {
  var lines = List<Text>()
  for bearing in Bearing.all {
    there = Diatom.you.companions().filter(who => now.bearings.of(who) == bearing)
    if there.is_empty() { continue }
    is_unchanged = there.all(who => earlier?.bearings.of(who) == bearing)
    verb = ["drift", "hang", "turn"][(depth + lines.size) % 3]
      + if there.size == 1 { "s" } else { "" }
    light = if depth <= 4 { 0 } else if depth <= 8 { 1 } else { 2 }
    flourish = flourishes(bearing, there.size)[light]
    lines.push(
      if is_unchanged {
        "{names(there)} still {verb} {place(bearing)} you."
      } else {
        "{names(there)} {verb} {place(bearing)} you, {flourish}."
      }
    )
  }

  wrapped(lines.join("\n"))
}
