import cli
import ./serve

// A talking-book server that absorbs network delays in the narrator's pauses.
type Command =
  | serve(serve.Options)  // serve books to the students whose tokens are in STUDENTS

Command is cli.Cli

fn main() -> u8 {
  command = cli.read<Command>("pauses") catch e { return cli.report(e) }
  match command {
    :serve(options) => serve.run(options)
  }
}
