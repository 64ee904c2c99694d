import cli
import io
import ./game { Game, SupperCount }

// Credit for the Stone Soup: a card game about who really made the soup.
data Options {
  seed: Int?,                // deal the same cards as another game with this seed
  suppers: SupperCount = 5,  // how many suppers to play
}

Options is cli.Cli { seed as "--seed N", suppers as "--suppers N" }

fn play(seed: Int, supper_count: SupperCount) {
  var session = Game.new(seed, supper_count), input = io.stdin()
  io.write_stdout(session.begin())
  while not session.is_over {
    io.write_stdout(match input.read_line() {
      some(line) => session.respond(line.utf8_lossy())
      none => session.leave()
    })
  }

  io.write_stdout("To be dealt these cards again, use --seed {seed}.\n")
}

fn main() -> u8 {
  options = cli.read<Options>("stone-soup") catch e { return cli.report(e) }
  seed = options.seed else Random.below(1_000_000)
  play(seed, options.suppers) catch e { return io.report(1, "stone-soup: {e}") }
  0
}
