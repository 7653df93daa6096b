// Why stored bytes can't be read.

pub type Refusal = truncated | wrong_format | damaged | malformed

pub Refusal is Shown {
  fn text(self) -> Text {
    match self {
      :truncated => "the data is shorter than its header says"
      :wrong_format => "the data is of another kind, or from another version of the format"
      :damaged => "the data doesn't match its length or its checksum"
      :malformed => "the data has the right checksum, but its contents are impossible"
    }
  }
}
