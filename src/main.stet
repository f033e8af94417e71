// packcheck [--rounds] [--fixes] PACK
import cli
import io
import system
import ./load
import ./report

// Plays through a mod pack on paper, to find what nobody can make and what can be made too soon.
data Options {
  pack: cli.FileOrDash,  // the pack's file, or - for standard input
  rounds: Bool,          // also list what a player gains in each round
  fixes: Bool,           // also plan cuts that would close the shortcuts
}

Options is cli.Cli { pack as "PACK" }

const found_faults: u8 = 1
const could_not_check: u8 = 2

fn main() -> u8 {
  // The pack is all of the input, and nothing is reported on one that was refused.
  claim before load.read(given) {
    any io.Reader.read_all(_) returned input { given == input }
  }

  claim before report.write(checked, _, _) {
    any load.read(_) returned pack { checked == pack }
  }

  // 0 and 1 are only for a report that was all printed, and 1 means that it has faults. Asking for
  // --help ends the program inside `cli.read`.
  claim result == 2 or any report.write(_, _, _) returned findings {
    result == Int(findings.has_faults)
      and io.with_stdout returned _
      and io.printed() == findings.text.bytes
  }

  // A pack that was understood gets its verdict, unless the report couldn't be written.
  claim after load.read(_) returned _ { io.with_stdout called }
  claim if io.with_stdout returned _ { result != 2 }

  options = cli.read<Options>("packcheck") catch e { return cli.report(e) }
  file = io.reader_or_stdin(options.pack.path()).read_all() catch e {
    return io.report(could_not_check, "packcheck: {e}")
  }

  pack = load.read(file) catch mistake {
    message = system.unquoted_line(mistake.message)
    return io.report(could_not_check, "packcheck: line {mistake.line}: {message}")
  }

  findings = report.write(pack, options.rounds, options.fixes)
  io.with_stdout(add => add(findings.text)) catch e {
    return io.report(could_not_check, "packcheck: the report is incomplete: {e}")
  }

  if findings.has_faults { found_faults } else { 0 }
}
