// Why a call on a store can fail.

pub type Error =
  | disk_failed(Text)
  | damaged(u32)  // With the page's number.

Error is Shown {
  fn text(self) -> Text {
    match self {
      :disk_failed(reason) => "the disk failed: {reason}"
      :damaged(page) => "page {page} is damaged"
    }
  }
}
