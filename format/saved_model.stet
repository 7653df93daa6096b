// A saved model is an envelope whose body has the distribution of its cards, and then that of its
// sizes. If it knows any quantities, theirs follows, and it has the second tag.
import xxh
import ../coder/distribution { Distribution }
import ../reference/symbols
import ./envelope
import ./refusal { Refusal }

const plain_tag = "CPM1".bytes.load_le32(0)
const quantity_tag = "CPM2".bytes.load_le32(0)

pub fn tag_for(quantities: Distribution) -> u32 {
  if quantities.spans.is_empty() { plain_tag } else { quantity_tag }
}

pub fn seal(cards: Distribution, sizes: Distribution, quantities: Distribution) -> List<u8> {
  claim result == bytes_for(cards, sizes, quantities)

  envelope.seal(tag_for(quantities), write_body(cards, sizes, quantities))
}

pub fn fingerprint(cards: Distribution, sizes: Distribution, quantities: Distribution) -> u64 {
  claim result == fingerprint_for(cards, sizes, quantities)

  xxh.xxh64(write_body(cards, sizes, quantities))
}

fn write_body(cards: Distribution, sizes: Distribution, quantities: Distribution) -> List<u8> {
  claim result == body_for(cards, sizes, quantities)

  var body = List<u8>()
  cards.write(edit body)
  sizes.write(edit body)
  if not quantities.spans.is_empty() { quantities.write(edit body) }
  body
}

pub data Contents { cards: Distribution, sizes: Distribution, quantities: Distribution }

pub fn open(bytes: [u8]) -> Contents fails Refusal {
  claim if succeeds { envelope.is_sealed(bytes, tag_for(result.quantities)) }
  claim every saved: Contents {
    if bytes == bytes_for(saved.cards, saved.sizes, saved.quantities) {
      succeeds
        and result.cards.spans == saved.cards.spans
        and result.sizes.spans == saved.sizes.spans
        and result.quantities.spans == saved.quantities.spans
    }
  }

  claim never panics
  claim terminates

  prove every saved: Contents {
    if bytes == bytes_for(saved.cards, saved.sizes, saved.quantities) {
      envelope.is_sealed(bytes, tag_for(saved.quantities))
        and is_body_of(envelope.body_of(bytes), saved)
    }
  }

  has_quantities = bytes.le32(0) == quantity_tag
  body = envelope.open(if has_quantities { quantity_tag } else { plain_tag }, bytes)
  var at = 0
  cards = Distribution.read(body, edit at) else fail :malformed
  sizes = Distribution.read(body, edit at) else fail :malformed
  quantities = if has_quantities {
    Distribution.read(body, edit at) else fail :malformed
  } else {
    Distribution.empty()
  }

  if at != body.size or (has_quantities and quantities.spans.is_empty()) { fail :malformed }
  Contents { cards, sizes, quantities }
}

// The rest of this file defines the layout for the proofs.

pub spec fn bytes_for(cards: Distribution, sizes: Distribution, quantities: Distribution) -> [u8] {
  envelope.sealed(tag_for(quantities), body_for(cards, sizes, quantities))
}

pub spec fn fingerprint_for(
  cards: Distribution,
  sizes: Distribution,
  quantities: Distribution,
) -> u64 {
  xxh.xxh64_spec(body_for(cards, sizes, quantities), 0)
}

spec fn body_for(cards: Distribution, sizes: Distribution, quantities: Distribution) -> [u8] {
  symbols.saved(cards.spans) + symbols.saved(sizes.spans) + saved_if_any(quantities)
}

spec fn saved_if_any(quantities: Distribution) -> [u8] {
  if quantities.spans.is_empty() { [] } else { symbols.saved(quantities.spans) }
}

spec fn is_body_of(body: [u8], saved: Contents) -> Bool {
  (cards, sizes) = (symbols.saved(saved.cards.spans), symbols.saved(saved.sizes.spans))
  quantities = saved_if_any(saved.quantities)
  appears_at(body, cards, 0)
    and appears_at(body, sizes, cards.size)
    and appears_at(body, quantities, cards.size + sizes.size)
    and body.size == cards.size + sizes.size + quantities.size
}
