// One section's hair, and the treatments that are on it. Positions are whole millimeters from the
// scalp.
import time

// The hair from `from` up to, but not including, `to`.
pub data Span { from: Size, to: Size } where from < to

pub fn Span.covers(self, mm: Int) -> Bool { @from <= mm < @to }

pub Span is Shown {
  fn text(self) -> Text { "{@from}-{@to}" }
}

// One application of a treatment.
pub data Layer { treatment: Text, date: time.Date }

// The hair that a layer is on. Marks overlap wherever one treatment went over another.
pub data Mark { layer: Layer, span: Span }

// A stretch of hair that has the same history all along it. Its layers are oldest first.
pub data Band { span: Span, layers: List<Layer> }

pub type Strand { pub readonly length: Size, pub readonly marks: List<Mark> }
  claim every mark in @marks { mark.span.to <= @length }

// Whether the hair that's `mm` from the scalp has had this layer.
pub spec fn Strand.carries(self, layer: Layer, mm: Int) -> Bool {
  any mark in @marks { mark.layer == layer and mark.span.from <= mm < mark.span.to }
}

pub fn Strand.untreated(length: Size) -> Strand {
  claim result.length == length and result.marks.is_empty()

  Strand { length, marks: [] }
}

pub fn Strand.grown(self, growth: Size) -> Strand {
  claim result.length == @length + growth

  // Everything moves outward by the same distance, so the new hair is untreated.
  claim every layer: Layer, mm: Int { result.carries(layer, mm + growth) == @carries(layer, mm) }

  marks = @marks.map(mark => {
    Mark { ..mark, span: Span { from: mark.span.from + growth, to: mark.span.to + growth } }
  })

  Strand { length: @length + growth, marks }
}

// Hair that's no longer than `length` is left as it is.
pub fn Strand.cut(self, length: Size) -> Strand {
  claim result.length == min(@length, length)

  // The hair that's left has exactly the history that it had.
  claim every layer: Layer, mm: Int {
    result.carries(layer, mm) == (@carries(layer, mm) and mm < length)
  }

  marks = @marks.filter_map(mark => {
    if mark.span.from >= length { return none }
    Mark { ..mark, span: Span { from: mark.span.from, to: min(mark.span.to, length) } }
  })

  Strand { length: min(@length, length), marks }
}

pub fn Strand.treat(edit self, take mark: Mark) {
  require mark.span.to <= @length
  claim @length == old @length

  // A treatment goes on top of what's there, and takes nothing away.
  claim @marks == old @marks + [old mark]

  @marks.push(mark)
}

// The nearest place beyond `mm` where a mark begins or ends, or else the tip.
fn Strand.next_edge(self, mm: Size) -> Size {
  require mm < @length
  claim mm < result <= @length
  claim every mark in @marks {
    not (mm < mark.span.from < result or mm < mark.span.to < result)
  }

  var nearest = @length
  for mark in @marks {
    if mm < mark.span.from < nearest { nearest = mark.span.from }
    if mm < mark.span.to < nearest { nearest = mark.span.to }
  }

  nearest
}

// The band that begins at `from`.
fn Strand.band_at(self, from: Size) -> Band {
  require from < @length
  claim result.span.from == from and result.span.to <= @length
  claim @is_true_to(result)

  layers = @marks.filter(mark => mark.span.covers(from)).map(mark => mark.layer)
  Band { span: Span { from, to: @next_edge(from) }, layers }
}

// Whether a band lists just the layers that are on each of its millimeters.
pub spec fn Strand.is_true_to(self, band: Band) -> Bool {
  every layer: Layer, mm: Int {
    if band.span.from <= mm < band.span.to { band.layers.has(layer) == @carries(layer, mm) }
  }
}

// The bands, from the scalp to the tip.
pub fn Strand.bands(self) -> List<Band> {
  // They begin at the scalp and end at the tip, and each begins where the one before it ends.
  claim result.is_empty() == (@length == 0)
  claim if @length > 0 {
    result[0].span.from == 0 and result[result.size - 1].span.to == @length
  }

  claim every i in 1..result.size { result[i].span.from == result[i - 1].span.to }
  claim every band in result { @is_true_to(band) }

  var bands = List<Band>(), reached: Size = 0
  while reached < @length {
    band = @band_at(reached)
    reached = band.span.to
    bands.push(band)
  }

  bands
}
