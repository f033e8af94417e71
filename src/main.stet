// packcheck PACK
import cli
import io
import system
import ./load

// Plays through a mod pack on paper, to find what nobody can make and what can be made too soon.
data Options { pack: cli.FileOrDash }

Options is cli.Cli { pack as "PACK" }

const could_not_check: u8 = 2

fn main() -> u8 {
  options = cli.read<Options>("packcheck") catch e { return cli.report(e) }
  file = io.reader_or_stdin(options.pack.path()).read_all() catch e {
    return io.report(could_not_check, "packcheck: {e}")
  }

  pack = load.read(file) catch mistake {
    message = system.unquoted_line(mistake.message)
    return io.report(could_not_check, "packcheck: line {mistake.line}: {message}")
  }

  Console.print(pack.actions.size.with_noun("action"))
  0
}
