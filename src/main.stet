// hair [--file FILE] COMMAND
import cli
import io
import system
import time
import unicode
import zone
import ./head { Visit }
import ./history
import ./lengths { TypedLength }
import ./pages
import ./rules { Minutes, Rule }
import ./salon { Refused, Salon }
import ./services { Service }
import ./storage

// Remembers the treatments along each client's hair, and shows what an appointment will work on.
data Options {
  file: cli.File?,  // the salon's file, if it isn't salon.json
  command: Command,
}

Options is cli.Cli { command as "COMMAND" }

type Command =
  | treatments(names: List<Text>)  // list the treatments, after adding any that are named
  | rule(treatment: Text, RuleOptions)  // warn whenever one treatment is planned over another
  | drop_rule(treatment: Text, DropRuleOptions)  // stop warning of that
  | rules  // list the rules
  | client(name: Text)  // add a client
  | clients  // list the clients
  | visit(client: Text, services: List<Service>, VisitOptions)  // record what was done at a visit
  | show(client: Text, ShowOptions)  // print a client's visits and bands

data RuleOptions {
  over: Text,            // what's already on the hair
  minutes: Minutes = 0,  // the extra time to book
  note: Text = "",       // what to tell the stylist
}

RuleOptions is cli.Cli { over as "--over TREATMENT" }

data DropRuleOptions {
  over: Text,  // what's already on the hair
}

DropRuleOptions is cli.Cli { over as "--over TREATMENT" }

data VisitOptions {
  on: time.Date?,               // its date, if that isn't today
  grown_to: List<TypedLength>,  // the length on arrival, if it's uncut since the last one recorded
  cut: List<TypedLength>,       // the length after a cut, here or elsewhere
}

VisitOptions is cli.Cli {
  on as "--on DATE", grown_to as "--grown-to LENGTH", cut as "--cut LENGTH"
}

data ShowOptions {
  on: time.Date?,  // the day to show, if that isn't today
}

ShowOptions is cli.Cli { on as "--on DATE" }

fn as_lines(items: [Text]) -> Text { items.map(item => "{item}\n").join("") }

fn add_treatments(edit kept: Salon, names: [Text]) -> Text {
  for name in names { kept.add_treatment(name) }
  as_lines(kept.treatments)
}

fn set_rule(edit kept: Salon, treatment: Str, options: RuleOptions) -> Text {
  rule = Rule {
    planned: unicode.name_key(treatment),
    over: unicode.name_key(options.over),
    extra_minutes: options.minutes,
    note: options.note,
  }

  kept.set_rule(rule)
  "Will warn of {rule.summary()}\n"
}

fn drop_rule(edit kept: Salon, treatment: Str, over: Str) -> Text {
  rule = kept.drop_rule(unicode.name_key(treatment), unicode.name_key(over))
  "Won't warn of {rule.summary()}\n"
}

fn list_clients(kept: Salon) -> Text {
  as_lines(kept.clients.map(client => client.name).sorted_by(name => unicode.name_key(name)))
}

fn record_visit(
  edit kept: Salon,
  name: Str,
  done: [Service],
  options: VisitOptions,
  today: time.Date,
) -> Text {
  visit = Visit {
    date: options.on else today,
    grown_to: lengths.by_section(options.grown_to),
    cut: lengths.by_section(options.cut),
    services: done,
  }

  before = kept.client(name).history.latest_head()
  number = kept.record(name, visit, today)
  client = kept.client(name)
  var reply = "{client.name}, visit {number}: {pages.describe_visit(visit)}\n"
  if before is some(was) and client.history.latest_head() is some(now) {
    reply += pages.cut_away(was, now)
  }

  reply
}

// Returns what to print.
fn run(file: Path, command: Command, today: time.Date) -> Text {
  match command {
    :treatments([]) => as_lines(storage.load(file).treatments)
    :treatments(names) => storage.change(file, (edit kept) => add_treatments(edit kept, names))
    :rule(name, options) => storage.change(file, (edit kept) => set_rule(edit kept, name, options))
    :drop_rule(name, options) =>
      storage.change(file, (edit kept) => drop_rule(edit kept, name, options.over))
    :rules => as_lines(storage.load(file).rules.map(rule => rule.summary()))
    :client(name) => storage.change(file, (edit kept) => "Added {kept.add_client(name)}.\n")
    :clients => list_clients(storage.load(file))
    :visit(name, done, options) =>
      storage.change(file, (edit kept) => record_visit(edit kept, name, done, options, today))
    :show(name, options) =>
      pages.client_page(storage.load(file).client(name), options.on else today)
  }
}

fn report(exit_code: u8, message: Str) -> u8 {
  io.report(exit_code, "hair: {system.unquoted_line(message)}")
}

fn main() -> u8 {
  options = cli.read<Options>("hair") catch e { return cli.report(e) }
  local = zone.local(system.time_zone()) catch e { return report(2, "{e}") }
  today = local.to_local(Clock.now()).date
  output = run(options.file?.path() else "salon.json", options.command, today) catch e {
    return match e {
      Refused(refused) => report(1, refused.message)
      history.Inconsistent(inconsistent) => report(1, "{inconsistent}")
      storage.Unusable(unusable) => report(3, unusable.message)
    }
  }

  io.with_stdout(add => add(output)) catch e {
    return report(4, "the command was done, but its output was lost: {e}")
  }

  0
}
