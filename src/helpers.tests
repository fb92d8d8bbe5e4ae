// What the tests of several modules share.
import ./chance { Chance, nat }

pub fn fraction(hits: Size, total: Size) -> Chance { Chance(nat(hits), nat(total)) }

pub fn is_same(a: Chance, b: Chance) -> Bool { a.hits.mul(b.total) == b.hits.mul(a.total) }

// Lists every placement of some marks, each as the mask of the bits that it sets.
pub fn every_placement(bits: Int, marks: Int) -> List<Int> {
  var masks: List<Int> = [0]
  for _ in 0..marks {
    masks = masks.flat_map(mask => List.filled_by(bits, bit => mask | (1 << bit)))
  }

  masks
}
