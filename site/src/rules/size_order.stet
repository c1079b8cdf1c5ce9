// Compares the chests of the sizes in a range, which should grow from each size to the next.
import ./chests { Chests, can_knit }
import ./design { Design }
import ./report { Report }
import ./sizes { BodySize }

// A loose tolerance can round two sizes to the same number of repeats. Only a buyer's figure can
// reverse them, as when a chest is mistyped.
pub type Misgrading = same_chest | reversed

// The other sizes in the range that are misgraded in this way with `size`. One that can't be
// knitted isn't compared.
pub fn misgraded_with(chests: Chests, size: BodySize, how: Misgrading) -> List<BodySize> {
  claim never panics
  claim terminates
  claim every other: BodySize {
    (own, theirs) = (chests.knitted(size), chests.knitted(other))
    result.has(other)
      == (chests.design.sizes().has(other) and can_knit(chests.design, other) and match how {
        :same_chest => other != size and theirs == own
        :reversed =>
          (Int(other) < Int(size) and theirs > own) or (Int(other) > Int(size) and theirs < own)
      })
  }

  chest = chests.knitted(size)
  chests.design.sizes().filter(
    other => misgrading(size, chest, other, chests.knitted(other)) == how
      and chests.clashes(other).is_empty()
  )
}

fn misgrading(size: BodySize, chest: Int, other: BodySize, other_chest: Int) -> Misgrading? {
  if other == size { return none }
  if other_chest == chest { return :same_chest }
  if (Int(other) < Int(size)) == (other_chest < chest) { none } else { :reversed }
}

// Two sizes in a range never have the same chest without both being flagged. Each names the other
// exactly then.
pub proof fn same_chests_are_flagged(design: Design, one: BodySize, other: BodySize) {
  require one != other and design.sizes().has(one) and design.sizes().has(other)
  require can_knit(design, one) and can_knit(design, other)

  spec first = Report(design, one)
  spec second = Report(design, other)
  spec are_alike = first.reading(:chest).knitted == second.reading(:chest).knitted
  claim if are_alike { first.is_flagged() and second.is_flagged() }
  claim first.twins.has(other) == are_alike
}

// A size never has a smaller chest than a smaller size in the range without both being flagged.
// Each names the other exactly then.
pub proof fn reversed_chests_are_flagged(design: Design, smaller: BodySize, larger: BodySize) {
  require Int(smaller) < Int(larger) and design.sizes().has(smaller) and design.sizes().has(larger)
  require can_knit(design, smaller) and can_knit(design, larger)

  spec first = Report(design, smaller)
  spec second = Report(design, larger)
  spec shrinks = second.reading(:chest).knitted < first.reading(:chest).knitted
  claim if shrinks { first.is_flagged() and second.is_flagged() }
  claim first.out_of_order.has(larger) == shrinks and second.out_of_order.has(smaller) == shrinks
}
