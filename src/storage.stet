// The salon's file. Nothing else reads or writes it.
import io
import json { Json }
import ./growth { Margin }
import ./rules { Rule }
import ./salon { Client, Salon }

pub data Unusable { message: Text }

// A Salon's fields without its claims. It's only read to say why a file was rejected.
data Rejected {
  treatments: List<Text> = [],
  rules: List<Rule> = [],
  clients: List<Client> = [],
  margin: Margin = 0,
  dropped: List<Text> = [],
}

Rejected is Json

fn unlisted(place: Str, names: [Text], allowed: [Text]) -> Text? {
  name = try names.first_where(name => not allowed.has(name))
  "{place} names \"{name}\", which isn't in the list of treatments"
}

fn Rejected.fault(self) -> Text? {
  known = @treatments + @dropped
  for at, rule in @rules {
    if unlisted("a rule", [rule.planned], @treatments) is some(fault) { return fault }
    if unlisted("a rule", [rule.over], known) is some(fault) { return fault }
    if @rules[..at].any(other => other.planned == rule.planned and other.over == rule.over) {
      return "there are two rules about {rule.planned} over {rule.over}"
    }
  }

  for client in @clients {
    for each in client.history.by_date() {
      names = each.visit.services.map(service => service.treatment)
      place = "{client.name}'s visit {each.number}"
      if unlisted(place, names, known) is some(fault) { return fault }
    }

    for booked in client.appointments {
      names = booked.services.map(service => service.treatment)
      place = "{client.name}'s booking for {booked.date} {booked.clock_time()}"
      if unlisted(place, names, known) is some(fault) { return fault }
    }
  }

  none
}

fn damaged(fault: Str) -> Unusable {
  Unusable { message: "the salon's file is damaged, and was left as it is: {fault}" }
}

fn decode(saved: [u8]) -> Salon {
  kept = json.decode_saved<Salon>(saved) catch e {
    fault = json.decode<Rejected>(saved).fault() catch _ { none }
    fail damaged(fault else "{e}")
  }

  kept.check_spellings() catch refused { fail damaged(refused.message) }
  kept
}

// A missing file isn't an empty salon, or a run in the wrong folder would find nothing to warn of.
pub fn load(file: Path) -> Salon {
  saved = io.read(file) catch e {
    fail Unusable { message: "can't read the salon's file: {e.unquoted()}" }
  }

  decode(saved)
}

// Saves all of a change or none of it, while other runs wait. Returns what `apply` has to say.
pub fn change<E>(file: Path, apply: pure fn(edit Salon) -> Text fails E) -> Text {
  var reply = ""
  io.update(file, saved => {
    var kept = if saved is some(contents) { decode(contents) } else { Salon.empty() }
    reply = apply(edit kept)
    json.encode(kept).into_bytes()
  }) catch io.Error(e) {
    fail Unusable { message: "the change may not have been saved: {e.unquoted()}" }
  }

  reply
}
