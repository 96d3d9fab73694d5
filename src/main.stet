import cli
import io
import ./rules

// Checks a file of column rules.
data Options { rules: cli.File }

Options is cli.Cli { rules as "--rules FILE" }

fn main() -> u8 {
  options = cli.read<Options>("convert-rows") catch e { return cli.report(e) }
  _ = rules.parse(io.read(options.rules.path())) catch e {
    return io.report(2, "convert-rows: {e}")
  }

  0
}
