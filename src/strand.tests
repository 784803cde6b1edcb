import ./helpers { mark, outline }

test "old bleach stays under dye until it's cut off" {
  var strand = Strand.untreated(300)
  strand.treat(mark("bleach", 0, 300))
  strand = strand.grown(280).cut(320)
  strand.treat(mark("dye", 0, 320))
  expect outline(strand.grown(20)) == "0-20 [], 20-300 [dye], 300-340 [bleach dye]"
  expect outline(strand.cut(281)) == "0-280 [dye], 280-281 [bleach dye]"
  expect outline(strand.cut(280)) == "0-280 [dye]"
}

expect outline(Strand.untreated(0)) == ""
expect outline(Strand.untreated(5).cut(9)) == "0-5 []"

type Short = Int where 0 <= it <= 20
type Product = bleach | dye | henna
type Step = grow(Short) | cut(Short) | treat(Product, Short, Short)

// The model keeps a list of treatments for each millimeter.
test "the bands agree with a plain model" (steps: List<Step>) {
  var strand = Strand.untreated(10), model = List.filled(10, List<Text>())
  for step in steps {
    match step {
      :grow(mm) => {
        strand = strand.grown(mm)
        model = List.filled(mm, List<Text>()) + model
      }
      :cut(mm) => {
        strand = strand.cut(mm)
        model.truncate(mm)
      }
      :treat(product, from, to) => if from < to <= model.size {
        strand.treat(mark(product.name, from, to))
        for mm in from..to { model[mm].push(product.name) }
      }
    }

    var unrolled = List<List<Text>>()
    for band in strand.bands() {
      expect band.span.from == unrolled.size
      unrolled.grow_to(band.span.to, band.layers.map(layer => layer.treatment))
    }

    expect unrolled == model
  }
}
