import ./filter { Layout }
import ./helpers { is_same }

fn holding(counts: [Messages]) -> Contents {
  Contents(counts.map(messages => Group { messages, filters: 1 }))
}

fn plain_odds(counts: [Messages], filter: Filter) -> Chance {
  any_of(counts.map(messages => filter.false_match(messages)))
}

test "equal counts make one group, and the fullest comes first" {
  expect holding([2, 7, 0, 2]).groups == [
    Group { messages: 7, filters: 1 },
    Group { messages: 2, filters: 2 },
    Group { messages: 0, filters: 1 },
  ]
}

type Few = Int where 0 <= it <= 4
type Counts = List<Few> where 1 <= it.size <= 4
type Marks = Int where 1 <= it <= 4
type Width = Int where 1 <= it <= 40

test "two moments compare as their exact odds do, from empty filters to flooded ones" (
  layout: Layout,
  width: Width,
  marks: Marks,
  scale: u8,
  first: Counts,
  second: Counts,
) {
  filter = Filter { layout, bits: width * marks, marks }
  scaled = [first, second].map(counts => counts.map(count => Messages(count * scale)))
  (odds, other_odds) = (plain_odds(scaled[0], filter), plain_odds(scaled[1], filter))
  (contents, other) = (holding(scaled[0]), holding(scaled[1]))
  var cache = OddsCache(filter)
  expect is_same(contents.exact_odds(cache), odds)
  expect contents.is_no_worse(other, edit cache) == odds.is_at_most(other_odds)
  expect other.is_no_worse(contents, edit cache) == other_odds.is_at_most(odds)
}

test "flooded filters with as many messages in all tie only if they have one mark" {
  (even, uneven) = (holding([3000, 3000]), holding([2999, 3001]))
  marks = each(1, 4)
  var cache = OddsCache(Filter { layout: each(Layout.all), bits: 64, marks })
  expect even.is_no_worse(uneven, edit cache)
  expect uneven.is_no_worse(even, edit cache) == (marks == 1)
  expect uneven.exact_odds(cache).is_at_most(even.exact_odds(cache)) == (marks == 1)
}
