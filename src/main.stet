import cli
import ./cookbook

// Credit for the Stone Soup: a card game about who really made the soup.
data Options {}

Options is cli.Cli

fn main() -> u8 {
  _ = cli.read<Options>("stone-soup") catch e { return cli.report(e) }
  Console.print(cookbook.page())
  0
}
