// hair [--file FILE] COMMAND
import cli
import io
import system
import time
import unicode
import zone
import ./appointments { Appointment, StartTime }
import ./growth { Margin }
import ./head { Visit }
import ./history
import ./lengths { TypedLength }
import ./names { client_key }
import ./pages
import ./refusals { Refused }
import ./rules { Minutes, Rule }
import ./salon { Salon }
import ./services { Service }
import ./sheet
import ./storage

// Remembers the treatments along each client's hair, and shows what an appointment will work on.
data Options {
  file: cli.File?,  // the salon's file, if it isn't salon.json
  command: Command,
}

Options is cli.Cli { command as "COMMAND" }

type Command =
  | treatments(names: List<Text>)  // list the treatments, after adding any that are named
  // take a treatment off the list, with the rules that are then of no use
  | drop_treatment(name: Text)
  | rule(treatment: Text, RuleOptions)  // warn whenever one treatment is planned over another
  | drop_rule(treatment: Text, DropRuleOptions)  // stop warning of that
  | rules  // list the rules
  // print how far off unmeasured growth may be, after setting it if given
  | margin(percent: Margin?)
  | client(name: Text)  // add a client
  | clients  // list the clients
  | visit(client: Text, services: List<Service>, VisitOptions)  // record what was done at a visit
  | strike(client: Text, number: Int)  // strike out a visit that never happened
  | show(client: Text, ShowOptions)  // print a client's visits and bands
  // book an appointment, and print its warnings
  | book(client: Text, date: time.Date, time: StartTime, services: List<Service>, BookOptions)
  | cancel(client: Text, date: time.Date, time: StartTime)  // cancel an appointment
  | tomorrow  // print the sheet for tomorrow's appointments
  | day(date: time.Date?)  // print the sheet for today, or for another day

data RuleOptions {
  over: Text,            // what's already on the hair
  minutes: Minutes = 0,  // the extra time to book
  note: Text = "",       // what to tell the stylist
}

RuleOptions is cli.Cli { over as "--over TREATMENT" }

data DropRuleOptions {
  over: Text,  // what's already on the hair
}

DropRuleOptions is cli.Cli { over as "--over TREATMENT" }

data VisitOptions {
  on: time.Date?,               // its date, if that isn't today
  grown_to: List<TypedLength>,  // the length on arrival, if it's uncut since the last one recorded
  cut: List<TypedLength>,       // the length after a cut, here or elsewhere
  instead_of: Int?,             // the number of a mistyped visit that this corrects
}

VisitOptions is cli.Cli {
  on as "--on DATE",
  grown_to as "--grown-to LENGTH",
  cut as "--cut LENGTH",
  instead_of as "--instead-of NUMBER"
}

data ShowOptions {
  on: time.Date?,  // the day to show, if that isn't today
}

ShowOptions is cli.Cli { on as "--on DATE" }

data BookOptions {
  cut: List<TypedLength>,  // the length that it will be cut to before the services
}

BookOptions is cli.Cli { cut as "--cut LENGTH" }

fn as_lines(items: [Text]) -> Text { items.map(item => "{item}\n").join("") }

fn add_treatments(edit kept: Salon, names: [Text]) -> Text {
  for name in names { kept.add_treatment(name) }
  as_lines(kept.treatments)
}

fn drop_treatment(edit kept: Salon, name: Str, today: time.Date) -> Text {
  dropped = kept.drop_treatment(name, today)
  "Dropped {dropped.name}.\n" + dropped.rules.map(rule => describe_dropped_rule(rule)).join("")
}

fn set_rule(edit kept: Salon, treatment: Str, options: RuleOptions) -> Text {
  rule = kept.set_rule(Rule {
    planned: treatment,
    over: options.over,
    extra_minutes: options.minutes,
    note: options.note,
  })

  "Will warn of {rule.summary()}\n"
}

fn describe_dropped_rule(rule: Rule) -> Text { "Won't warn of {rule.summary()}\n" }

fn drop_rule(edit kept: Salon, treatment: Str, over: Str) -> Text {
  describe_dropped_rule(kept.drop_rule(treatment, over))
}

fn describe_margin(kept: Salon) -> Text { "Margin: {kept.margin}% of unmeasured growth.\n" }

fn set_margin(edit kept: Salon, margin: Margin) -> Text {
  kept.set_margin(margin)
  describe_margin(kept)
}

fn list_clients(kept: Salon) -> Text {
  names = kept.clients.map(client => client.name)
  as_lines(names.sorted_by(name => (client_key(name), unicode.name_key(name))))
}

fn record_visit(
  edit kept: Salon,
  name: Str,
  done: [Service],
  options: VisitOptions,
  today: time.Date,
) -> Text {
  before = copy kept.client(name)
  usual_date = if options.instead_of is some(number) { before.visit(number).date } else { today }
  visit = Visit {
    date: options.on else usual_date,
    grown_to: lengths.by_section(options.grown_to),
    cut: lengths.by_section(options.cut),
    services: done,
  }

  number = if options.instead_of is some(mistaken) {
    kept.correct(name, mistaken, visit, today)
    mistaken
  } else {
    kept.record(name, visit, today)
  }

  after = kept.client(name)
  "{before.name}, visit {number}: {pages.describe_visit(after.visit(number))}\n"
    + pages.treatments_gone(before.history, after.history, kept.margin)
}

fn strike_visit(edit kept: Salon, name: Str, number: Int, today: time.Date) -> Text {
  before = copy kept.client(name)
  kept.correct(name, number, none, today)
  "Struck out {before.name}'s visit {number}: {pages.describe_visit(before.visit(number))}\n"
    + pages.treatments_gone(before.history, kept.client(name).history, kept.margin)
}

fn book(edit kept: Salon, name: Str, typed: Appointment, today: time.Date) -> Text {
  claim if succeeds {
    kept.client(name) returns client
      and sheet.covers(result, client, (old kept).as_booked(typed), kept.rules, kept.margin)
  }

  booked = kept.book(name, typed, today)
  briefing = sheet.briefing(kept.client(name), booked, kept.rules, kept.margin)
  "Booked for {sheet.long_date(booked.date)}\n\n{briefing.text}"
}

fn cancel(edit kept: Salon, name: Str, date: time.Date, start: StartTime) -> Text {
  booked = kept.cancel(name, date, start)
  "Canceled {date} {booked.clock_time()}  {pages.describe_plan(booked)}\n"
}

// Returns what to print.
fn run(file: Path, command: Command, today: time.Date) -> Text {
  // A sheet has the warnings for its own day, by what's in the salon's file.
  claim if succeeds and command is :day(date) {
    any storage.load(path) returned kept {
      path == file and sheet.covers_day(result, kept, date else today)
    }
  }

  claim if succeeds and command is :tomorrow {
    any storage.load(path) returned kept {
      path == file and today.plus_days(1) is some(date) and sheet.covers_day(result, kept, date)
    }
  }

  match command {
    :treatments([]) => as_lines(storage.load(file).treatments)
    :treatments(names) => storage.change(file, (edit kept) => add_treatments(edit kept, names))
    :drop_treatment(name) =>
      storage.change(file, (edit kept) => drop_treatment(edit kept, name, today))
    :rule(name, options) => storage.change(file, (edit kept) => set_rule(edit kept, name, options))
    :drop_rule(name, options) =>
      storage.change(file, (edit kept) => drop_rule(edit kept, name, options.over))
    :rules => as_lines(storage.load(file).rules.map(rule => rule.summary()))
    :margin(none) => describe_margin(storage.load(file))
    :margin(some(percent)) => storage.change(file, (edit kept) => set_margin(edit kept, percent))
    :client(name) => storage.change(file, (edit kept) => "Added {kept.add_client(name)}.\n")
    :clients => list_clients(storage.load(file))
    :visit(name, done, options) =>
      storage.change(file, (edit kept) => record_visit(edit kept, name, done, options, today))
    :strike(name, number) =>
      storage.change(file, (edit kept) => strike_visit(edit kept, name, number, today))
    :show(name, options) => {
      kept = storage.load(file)
      pages.client_page(kept.client(name), options.on else today, kept.margin)
    }
    :book(name, date, start, planned, options) => storage.change(file, (edit kept) => {
      typed = Appointment {
        date,
        time: start,
        cut: lengths.by_section(options.cut),
        services: planned,
      }

      book(edit kept, name, typed, today)
    })
    :cancel(name, date, start) =>
      storage.change(file, (edit kept) => cancel(edit kept, name, date, start))
    :tomorrow => sheet.for_day(
      storage.load(file),
      today.plus_days(1) else panic("the clock is before the year 9999"),
    )
    :day(date) => sheet.for_day(storage.load(file), date else today)
  }
}

fn report(exit_code: u8, message: Str) -> u8 {
  io.report(exit_code, "hair: {system.unquoted_line(message)}")
}

fn main() -> u8 {
  claim if run called and result == 0 {
    any run(_, _, _) returned output { io.printed() == output.bytes }
  }

  options = cli.read<Options>("hair", reject_repeats: true) catch e { return cli.report(e) }
  local = zone.local(system.time_zone()) catch e { return report(2, "{e}") }
  today = local.to_local(Clock.now()).date
  output = run(options.file?.path() else "salon.json", options.command, today) catch e {
    return match e {
      Refused(refused) => report(1, refused.message)
      history.Inconsistent(inconsistent) => report(1, "{inconsistent}")
      storage.Unusable(unusable) => report(3, unusable.message)
    }
  }

  io.with_stdout(add => add(output)) catch e {
    return report(4, "the command was done, but its output was lost: {e}")
  }

  0
}
