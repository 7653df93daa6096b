import ./catalog { Catalog }
import ./distribution { Distribution }
import ../reference/codebook { Codebook }

// All that the lane coders need of a model.
pub type Tables {
  pub readonly cards: read Distribution,
  pub readonly sizes: read Distribution,
  // The lanes only code plain lists, but their claims are about the whole model.
  pub readonly quantities: read Distribution,
  pub readonly catalog: read Catalog,
  pub readonly fingerprint: u64,
}
  claim @catalog.spans() == @cards.spans

pub inline fn Tables.new(
  cards: Distribution,
  sizes: Distribution,
  quantities: Distribution,
  catalog: Catalog,
  fingerprint: u64,
) -> Tables {
  proved require catalog.spans() == cards.spans

  Tables { cards, sizes, quantities, catalog, fingerprint }
}

pub spec fn Tables.book(self) -> Codebook {
  Codebook {
    cards: @cards.spans,
    sizes: @sizes.spans,
    quantities: @quantities.spans,
    fingerprint: @fingerprint,
  }
}
