import ./catalog { Catalog }
import ./distribution { Distribution }

// All that the lane coders need of a model. `catalog` is made from `cards`.
pub data Tables { cards: read Distribution, sizes: read Distribution, catalog: read Catalog }
