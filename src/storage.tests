import ./appointments { Appointment }
import ./head { Visit }
import ./helpers { clock, did, everywhere, today }
import ./refusals { Refused }
import ./sheet

// A file as it might be left by hand. A service is read in lower case, but a rule is not.
table Name | typed: Str | meant: Str {
  bleach   | "bleach"   | "bleach"
  perm     | "perm"     | "perm"
  capital  | "Perm"     | "perm"
  misspelt | "blech"    | "blech"
}

type Few<T> = List<T> where it.size <= 2

data Edited {
  unlisted: Few<Name>,
  dropped: Few<Name>,
  rules: Few<(Name, Name)>,
  visits: Few<Few<Name>>,
  struck_out: Few<Name>,
  bookings: Few<Few<Name>>,
}

fn Edited.listed(self) -> List<Name> {
  Name.all.filter(name => name != :capital and not @unlisted.has(name))
}

fn Edited.remembered(self) -> List<Name> { @dropped.filter(name => name != :capital) }

fn quoted(names: [Name]) -> List<Text> { names.map(name => name.typed) }

fn work_on(date: Str, names: [Name]) -> Text {
  "\"date\":\"{date}\",\"services\":{json.encode(quoted(names))}"
}

fn rule_json(planned: Name, over: Name) -> Text {
  "\{\"planned\":\"{planned.typed}\",\"over\":\"{over.typed}\"}"
}

fn Edited.file(self) -> Text {
  rules = @rules.map(((planned, over)) => rule_json(planned, over))
  entries = ["\{\"visit\":null,\"mistakes\":[\{{work_on("2026-01-01", @struck_out)}}]}"]
    + @visits.map(names => "\{\"visit\":\{{work_on("2026-01-01", names)}}}")
  bookings = @bookings.map(names => "\{{work_on("2026-06-01", names)},\"time\":\"10:00:00\"}")
  ann = "\{\"name\":\"Ann\",\"history\":\{\"entries\":[{entries.join(",")}]},\"appointments\":[{bookings.join(",")}]}"
  "\{\"treatments\":{json.encode(quoted(@listed()))},\"dropped\":{json.encode(quoted(@remembered()))},\"rules\":[{rules.join(",")}],\"clients\":[\{\"name\":\"Bo\"},{ann}]}"
}

// The words that a message could name the file's faults by.
fn Edited.faults(self) -> List<Text> {
  planned = quoted(@rules.map(rule => rule.0))
  over = quoted(@rules.map(rule => rule.1))
  in_services = (@visits + @bookings).flat_map(names => names.map(name => Text(name.meant)))
  var faults = (planned + (over + in_services).filter(name => not quoted(@remembered()).has(name)))
    .filter(name => not quoted(@listed()).has(name))
    .map(name => "\"{name}\"")
  if @rules is [first, second] and first == second {
    faults.push("{first.0.typed} over {first.1.typed}")
  }

  faults
}

test "an edited file opens just when it has no fault, and else the message names one" (
  edited: Edited,
) {
  faults = edited.faults()
  _ = decode(edited.file()) catch e {
    expect faults.any(fault => e.message.contains(fault))
    return
  }

  expect faults.is_empty()
}

test "however a rule and the list are spelled, work against the rule is refused or warned of" {
  (planned, over) = (each(Name.all), each(Name.all))
  listed = Name.all.filter(_ => each(true, false))
  saved = "\{\"treatments\":{json.encode(quoted(listed))},\"rules\":[{rule_json(planned, over)}]}"
  var kept = decode(saved) catch _ { return }

  _ = kept.add_client("Ann")
  {
    if each(true, false) { kept.add_treatment("perm") }
    _ = kept.record(
      "Ann",
      Visit { date: today, cut: everywhere(300), services: did(over.typed) },
      today,
    )
    _ = kept.book(
      "Ann",
      Appointment { date: today, time: clock(12), services: did(planned.typed) },
      today,
    )
  } catch Refused(_) {
    return
  }

  expect sheet.for_day(kept, today).contains("WARNING")
}

test "a rule isn't lost to a second spelling of a dropped treatment" {
  saved =
    `{"treatments":["dye","Perm"],"dropped":["perm"],"rules":[{"planned":"dye","over":"Perm"}]}`
  expect decode(saved) fails Unusable { .. }
  expect decode(saved.replace(`"over":"Perm"`, `"over":"perm"`)).rules.size == 1
}
