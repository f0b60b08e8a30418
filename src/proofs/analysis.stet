// Lemmas for the claim that the adjustment counts every row.
part of analysis

// Sorting the variants under their ideas neither loses nor repeats one.
proof fn rows_add_up(names: [Text], tests: [Test]) {
  require names.all_distinct(name => name)
  require every test in tests {
    every variant in test.variants { names.has(variant.idea) }
  }

  claim names.sum(name => pairings_of(name, tests).size) == tests.sum(test => test.variants.size)

  if tests.last() is some(last) {
    earlier = tests[..tests.size - 1]
    rows_add_up(names, earlier)
    variants_add_up(names, last.variants)
    prove every name in names {
      pairings_of(name, tests).size
        == pairings_of(name, earlier).size + last.variants.count(variant => variant.idea == name)
    }
  }
}

proof fn variants_add_up(names: [Text], variants: [Variant]) {
  require names.all_distinct(name => name)
  require every variant in variants { names.has(variant.idea) }
  claim names.sum(name => variants.count(variant => variant.idea == name)) == variants.size

  if variants.last() is some(last) {
    earlier = variants[..variants.size - 1]
    variants_add_up(names, earlier)
  }
}
