// Packs trading-card collections without paying for the order of their cards.

pub module
