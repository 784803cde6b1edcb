// hair [--file FILE] COMMAND
import cli
import io
import system
import unicode
import ./salon { Refused, Salon }
import ./storage

// Remembers the treatments along each client's hair, and shows what an appointment will work on.
data Options {
  file: cli.File?,  // the salon's file, if it isn't salon.json
  command: Command,
}

Options is cli.Cli { command as "COMMAND" }

type Command =
  | treatments(names: List<Text>)  // list the treatments, after adding any that are named
  | client(name: Text)             // add a client
  | clients                        // list the clients

fn as_lines(items: [Text]) -> Text { items.map(item => "{item}\n").join("") }

fn add_treatments(edit kept: Salon, names: [Text]) -> Text {
  for name in names { kept.add_treatment(name) }
  as_lines(kept.treatments)
}

fn list_clients(kept: Salon) -> Text {
  as_lines(kept.clients.map(client => client.name).sorted_by(name => unicode.name_key(name)))
}

// Returns what to print.
fn run(file: Path, command: Command) -> Text {
  match command {
    :treatments([]) => as_lines(storage.load(file).treatments)
    :treatments(names) => storage.change(file, (edit kept) => add_treatments(edit kept, names))
    :client(name) => storage.change(file, (edit kept) => "Added {kept.add_client(name)}.\n")
    :clients => list_clients(storage.load(file))
  }
}

fn report(exit_code: u8, message: Str) -> u8 {
  io.report(exit_code, "hair: {system.unquoted_line(message)}")
}

fn main() -> u8 {
  options = cli.read<Options>("hair") catch e { return cli.report(e) }
  output = run(options.file?.path() else "salon.json", options.command) catch e {
    return match e {
      Refused(refused) => report(1, refused.message)
      storage.Unusable(unusable) => report(3, unusable.message)
    }
  }

  io.with_stdout(add => add(output)) catch e {
    return report(4, "the command was done, but its output was lost: {e}")
  }

  0
}
