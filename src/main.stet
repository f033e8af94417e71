// packcheck [--rounds] PACK
import cli
import io
import system
import ./load
import ./report

// Plays through a mod pack on paper, to find what nobody can make and what can be made too soon.
data Options {
  pack: cli.FileOrDash,  // the pack's file, or - for standard input
  rounds: Bool,          // also list what a player gains in each round
}

Options is cli.Cli { pack as "PACK" }

const found_faults: u8 = 1
const could_not_check: u8 = 2

fn main() -> u8 {
  // Nothing is reported on a pack that was refused.
  claim before report.write(checked, _) {
    any load.read(_) returned pack { checked == pack }
  }

  // Apart from --help, it only exits with 0 once it has printed a report that has no faults.
  claim if result == 0 {
    cli.report called or any report.write(_, _) returned findings {
      not findings.has_faults and io.printed() == findings.text.bytes
    }
  }

  options = cli.read<Options>("packcheck") catch e { return cli.report(e) }
  file = io.reader_or_stdin(options.pack.path()).read_all() catch e {
    return io.report(could_not_check, "packcheck: {e}")
  }

  pack = load.read(file) catch mistake {
    message = system.unquoted_line(mistake.message)
    return io.report(could_not_check, "packcheck: line {mistake.line}: {message}")
  }

  findings = report.write(pack, options.rounds)
  io.with_stdout(add => add(findings.text)) catch e {
    return io.report(could_not_check, "packcheck: the report is incomplete: {e}")
  }

  if findings.has_faults { found_faults } else { 0 }
}
