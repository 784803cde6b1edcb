// The salon's file. Nothing else reads or writes it.
import io
import json
import ./salon { Salon }

pub data Unusable { message: Text }

fn decode(saved: [u8]) -> Salon {
  json.decode_saved<Salon>(saved) catch e {
    fail Unusable { message: "the salon's file is damaged, and was left as it is: {e}" }
  }
}

// A missing file isn't an empty salon, or a run in the wrong folder would find nothing to warn of.
pub fn load(file: Path) -> Salon {
  saved = io.read(file) catch e {
    fail Unusable { message: "can't read the salon's file: {e.unquoted()}" }
  }

  decode(saved)
}

// Saves all of a change or none of it, while other runs wait. Returns what `apply` has to say.
pub fn change<E>(file: Path, apply: pure fn(edit Salon) -> Text fails E) -> Text {
  var reply = ""
  io.update(file, saved => {
    var kept = if saved is some(contents) { decode(contents) } else { Salon.empty() }
    reply = apply(edit kept)
    json.encode(kept).into_bytes()
  }) catch io.Error(e) {
    fail Unusable { message: "the change may not have been saved: {e.unquoted()}" }
  }

  reply
}
