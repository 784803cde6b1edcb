type Product = bleach | henna | perm
type RuleChange = set(Product, over: Product, rules.Minutes) | drop(Product, over: Product)

fn stocked() -> Salon {
  var kept = Salon.empty()
  for product in Product.all { kept.add_treatment(product.name) }
  kept
}

// The model keeps the minutes for each pair.
test "the rules agree with a plain model" (changes: List<RuleChange>) {
  var kept = stocked(), model = Map<(Text, Text), Int>()
  for change in changes {
    match change {
      :set(planned, over, extra_minutes) => {
        kept.set_rule(Rule { planned: planned.name, over: over.name, extra_minutes })
        model[(planned.name, over.name)] = extra_minutes
      }
      :drop(planned, over) => if model.swap_remove((planned.name, over.name)) is some(minutes) {
        expect kept.drop_rule(planned.name, over.name).extra_minutes == minutes
      } else {
        expect kept.drop_rule(planned.name, over.name) fails Refused { .. }
      }
    }

    expect kept.rules.size == model.size
    expect Map.of(kept.rules, rule => ((rule.planned, rule.over), Int(rule.extra_minutes))) == model
  }
}
