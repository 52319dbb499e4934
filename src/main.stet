// Plays Breakfast on the Cliff, a line at a time, until the player quits or the input ends.
import cli
import io
import ./game { Game }
import ./introductions { welcome }
import ./replies { respond }

// A balance puzzle about breakfast on a hanging platform. Type help in the game.
data Options {
  breakfast: game.Number = 1,  // the number of the breakfast to start with, from 1 to 5
}

Options is cli.Cli { breakfast as "BREAKFAST" }

fn main() -> u8 {
  options = cli.read<Options>("breakfast") catch e { return cli.report(e) }
  var sitting = Game.new(options.breakfast), input = io.stdin()
  Console.print("{welcome(sitting)}\n")
  loop {
    read_line = input.read_line() catch e { return io.report(1, "breakfast: {e}") }
    line = read_line else return 0
    reply = respond(edit sitting, line.utf8_lossy()) else return 0
    Console.print("{reply}\n")
  }
}
