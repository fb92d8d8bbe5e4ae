// The arithmetic of chances, on unbounded integers, for use in claims. Nothing here is built.

pub spec data Ratio { hits: Int, total: Int }

pub spec fn Ratio.is_chance(self) -> Bool { 0 <= @hits <= @total and @total > 0 }

pub spec fn Ratio.is_at_most(self, other: Ratio) -> Bool {
  @hits * other.total <= other.hits * @total
}

pub spec fn Ratio.opposite(self) -> Ratio {
  claim if @is_chance() { result.is_chance() }

  Ratio { hits: @total - @hits, total: @total }
}

pub spec fn Ratio.both(self, other: Ratio) -> Ratio {
  claim if @is_chance() and other.is_chance() { result.is_chance() }

  Ratio { hits: @hits * other.hits, total: @total * other.total }
}

pub spec fn Ratio.either(self, other: Ratio) -> Ratio {
  claim if @is_chance() and other.is_chance() { result.is_chance() }

  @opposite().both(other.opposite()).opposite()
}

pub spec fn Ratio.repeated(self, trials: Int) -> Ratio {
  claim if @is_chance() { result.is_chance() } by {
    if @is_chance() { power_grows_with_base(@hits, @total, trials) }
  }

  Ratio { hits: @hits.power(trials), total: @total.power(trials) }
}
