import ./head { Visit }
import ./helpers { clock, day, did, everywhere }

const salon_rules: List<Rule> = [
  Rule { planned: "perm", over: "bleach", extra_minutes: 20 },
  Rule { planned: "bleach", over: "henna", extra_minutes: 45 },
]

// On day 100, the hair is 340 mm long. It has henna at 70-140 on the crown, and bleach at 140-240
// everywhere, all under dye.
fn review(planned: Str, cut: Lengths = Map()) -> Review {
  done = did("henna:30-100@crown bleach:100-200 dye")
  hair = Head.at_first_visit(Visit { date: day(0), cut: everywhere(300), services: done })
  Appointment { date: day(100), time: clock(10), cut, services: did(planned) }.review(
    hair,
    salon_rules,
    margin: 0,
  )
}

fn warned(planned: Str, cut: Lengths = Map()) -> Text {
  contacts = review(planned, cut).warnings.flat_map(warning => warning.contacts)
  contacts.map(each => "{each.layer.treatment} {each.section} {each.from}-{each.to}").join(", ")
}

test "a service is warned of only where it touches the other treatment" {
  expect warned("perm:ends@nape") == "bleach nape 226-240"
  expect warned("bleach") == "henna crown 70-140"
  expect warned("bleach@nape bleach:roots dye") == ""
  expect warned("henna") == ""
}

test "meeting edge to edge is touching, but a millimeter apart isn't" {
  expect warned("bleach:0-70") == "henna crown 70-70"
  expect warned("bleach:140-150") == "henna crown 140-140"
  expect warned("bleach:0-69 bleach:141-150") == ""
}

test "a planned cut moves the ends, and may take a treatment off" {
  expect warned("bleach:ends") == ""
  expect warned("bleach:ends", everywhere(150)) == "henna crown 100-140"
  expect warned("bleach", everywhere(70)) == ""
}

test "a service is checked against earlier ones at the same appointment" {
  expect warned("bleach:roots@left perm:roots") == "bleach left 0-30"
  expect warned("perm:roots bleach:roots@left") == ""
}

test "each rule's time is added once, however many places break it" {
  expect review("dye").extra_minutes == 0
  expect review("perm perm:ends").extra_minutes == 20
  expect review("bleach perm").extra_minutes == 65
}

type Product = bleach | dye | henna
type Place = Int where 0 <= it <= 12
data Dab { product: Product, from: Place, size: Place, is_on_crown: Bool }

fn Dab.service(self) -> Service {
  Service {
    treatment: @product.name,
    placement: :exactly(@from, @from + @size + 1),
    sections: [if @is_on_crown { :crown } else { :nape }],
  }
}

// The model notes each treated millimeter. The hair is 30 mm long, and then grows by 4.
test "the warnings agree with a plain model" (done: List<Dab>, planned: List<Dab>, cut: Place?) {
  var treated = Set<(Bool, Int, Product)>(), broken = Set<(Product, Product)>()
  length: Int = cut else 34
  for dab in done {
    for mm in dab.from + 4..min(dab.from + dab.size + 5, length) {
      _ = treated.add((dab.is_on_crown, mm, dab.product))
    }
  }

  for dab in planned {
    end = min(dab.from + dab.size + 1, length)
    for mm in dab.from..end {
      for under in Product.all {
        if [mm - 1, mm, mm + 1].any(near => treated.has((dab.is_on_crown, near, under))) {
          _ = broken.add((dab.product, under))
        }
      }
    }

    for mm in dab.from..end { _ = treated.add((dab.is_on_crown, mm, dab.product)) }
  }

  visit = Visit { date: day(0), cut: everywhere(30), services: done.map(dab => dab.service()) }
  appointment = Appointment {
    date: day(10),
    time: clock(10),
    cut: everywhere(cut),
    services: planned.map(dab => dab.service()),
  }

  for product in Product.all {
    for under in Product.all {
      rule = Rule { planned: product.name, over: under.name, extra_minutes: 5 }
      outcome = appointment.review(Head.at_first_visit(visit), [rule], margin: 0)
      expected = if broken.has((product, under)) { (1, 5) } else { (0, 0) }
      expect (outcome.warnings.size, outcome.extra_minutes) == expected
    }
  }
}
