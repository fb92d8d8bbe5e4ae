// What the tests of several modules share.
import ./chance { Chance, nat }

pub fn fraction(hits: Size, total: Size) -> Chance { Chance(nat(hits), nat(total)) }

pub fn is_same(a: Chance, b: Chance) -> Bool { a.hits.mul(b.total) == b.hits.mul(a.total) }
