import cli
import ./notebook { Sight }
import ./search

// Searches for a player's best rules, and prints their rows for found.stet.
data Options {
  sight: Sight,        // how the player reads the water
  rounds: Size = 800,  // search for this many rounds of 8,192 games
}

Options is cli.Cli { sight as "--sight", rounds as "--rounds" }

fn main() -> u8 {
  options = cli.read<Options>("balance") catch e { return cli.report(e) }
  rules = search.improved(search.first_guess(), options.sight, options.rounds)
  for row in rules.rows { Console.print("{row},") }
  0
}
