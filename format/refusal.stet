// Why stored bytes can't be read.
import ./limits { max_collection_size }

pub type Refusal =
  | truncated
  | wrong_format
  | damaged
  | malformed
  | wrong_model(u64)  // This is the fingerprint of the model that's needed.
  | too_large(Size)   // This is `max_items`, or else `max_collection_size`.

pub Refusal is Shown {
  fn text(self) -> Text {
    match self {
      :truncated => "the data is shorter than its header says"
      :wrong_format => "the data is of another kind, or from another version of the format"
      :damaged => "the data doesn't match its length or its checksum"
      :malformed => "the data has the right checksum, but its contents are impossible"
      :wrong_model(needed) => "the batch needs the model whose fingerprint is {needed.hex(16)}"
      :too_large(limit) if limit == max_collection_size =>
        "the batch is over max_items, or a player has more copies than a list may have ({limit})"
      :too_large(limit) => "the batch has more collections and cards than max_items ({limit})"
    }
  }
}
