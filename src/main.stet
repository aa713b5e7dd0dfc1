// The command line: reads the arguments, and reports what went wrong.
import cli
import io
import system
import ./tiling { Tiling }

// Paints a hyperbolic tiling in a disk.
data Options {
  sides: Int,    // how many sides each polygon has
  meeting: Int,  // how many polygons meet at each corner
}

Options is cli.Cli { sides as "SIDES", meeting as "MEETING" }

const refused_code: u8 = 2

fn report(exit_code: u8, message: Str) -> u8 {
  io.report(exit_code, "tilings: {system.unquoted_line(message)}")
}

fn main() -> u8 {
  options = cli.read<Options>("tilings") catch e { return cli.report(e) }
  _ = Tiling(options.sides, options.meeting) catch refusal {
    return report(refused_code, refusal.explanation())
  }

  0
}
