import ./helpers { everywhere, mark, today }
import ./services { Length }

type Product = bleach | dye | henna | perm | toner
type Place = Int where 0 <= it <= 19
data Patch { product: Product, one_end: Place, other_end: Place }

fn Patch.covers(self, mm: Int) -> Bool {
  min(@one_end, @other_end) <= mm <= max(@one_end, @other_end)
}

test "the printed bands cover the hair, and name just the treatments on it" (patches: List<Patch>) {
  var hair = Strand.untreated(20)
  for patch in patches {
    (first, last) = (min(patch.one_end, patch.other_end), max(patch.one_end, patch.other_end))
    hair.treat(mark(patch.product.name, first, last + 1))
  }

  var reached = 0
  for row in list_bands(hair).lines() {
    (from, some(to)) = row.trim().cut(' ').0.cut('-') else panic("a row begins with its span")
    expect from.to_int() == reached
    end = to.to_int() else panic("it's a number")
    expect end > reached
    for mm in reached..end {
      for product in Product.all {
        is_there = patches.any(patch => patch.product == product and patch.covers(mm))
        expect row.contains(product.name) == is_there
      }
    }

    reached = end
  }

  expect reached == 20
}

// Any visits at all, whether or not they add up.
type Month = Int where 1 <= it <= 12
data Trip { month: Month, grown_to: Length?, cut: Length? }

test "whatever was saved, a client's page lists each visit by its number" (trips: List<Trip>) {
  var client = Client { name: "Ann" }
  for trip in trips {
    _ = client.history.add(Visit {
      date: time.Date { year: 2026, month: trip.month, day: 1 },
      grown_to: everywhere(trip.grown_to),
      cut: everywhere(trip.cut),
    })
  }

  page = client_page(client, today, margin: 0)
  for at, trip in trips {
    expect page.contains(" {at + 1}  2026-{trip.month.zero_pad(2)}-01")
  }

  expect page.contains("CHECK") != (trips.is_empty() or page.contains("from the scalp outward"))
}
