import cli
import io
import ./session { Session }
import ./shopper

// Locked Horns, a deck-building duel between triceratops. Type help in the game for its commands.
data Options {
  seed: u64?,  // replay the season with this number
}

Options is cli.Cli { seed as "--seed N" }

// A fresh season's number is short enough to type again.
const fresh_seeds = 1_000_000_000

fn print(lines: [Text]) {
  for line in lines { Console.print(line) }
}

fn main() -> u8 {
  options = cli.read<Options>("locked-horns") catch e { return cli.report(e) }
  seed = options.seed else u64(Random.below(fresh_seeds))
  var session = Session(seed, shopper.rival_effort), input = io.stdin()
  print(session.opening())
  while not session.is_over() {
    line = input.read_line() catch e { return io.report(2, "locked-horns: {e}") }
    print(
      if line is some(typed) { session.answer(typed.utf8_lossy()) } else { session.end_early() }
    )
  }

  0
}
