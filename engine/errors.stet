// Why a call on a store can fail.

pub type Error =
  | no_such_table(Text)
  | name_taken(Text)
  | name_too_long(Int)  // With the limit, in bytes.
  | key_too_long(Int)   // With the limit, in bytes.
  | too_many_tables
  | disk_too_large(Int)  // With the limit, in pages.
  | disk_full
  | disk_failed(Text)
  | damaged(u32)  // With the page's number.
  | not_a_store
  | must_reopen

Error is Shown {
  fn text(self) -> Text {
    match self {
      :no_such_table(name) => "there is no table named {name}"
      :name_taken(name) => "there is already a table named {name}"
      :name_too_long(limit) => "a table's name can have at most {limit} bytes"
      :key_too_long(limit) => "with this page size, a key can have at most {limit} bytes"
      :too_many_tables => "the list of roots is as long as this page size allows"
      :disk_too_large(limit) => "with this page size, a disk can have at most {limit} pages"
      :disk_full => "the disk is full"
      :disk_failed(reason) => "the disk failed: {reason}"
      :damaged(page) => "page {page} is damaged"
      :not_a_store => "the disk has no store's header, in this format and page size"
      :must_reopen => "an earlier call stopped partway, so the store has to be opened again"
    }
  }
}
