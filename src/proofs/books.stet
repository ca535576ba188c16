// A lemma about what holds in a book.
part of books

// From an author's last date on, an item holds exactly if it's standing.
pub proof fn standing_holds<T: Key + Copy + Owned, By: RowIndexes<T>>(
  book: Book<T, By>,
  author: Domain,
  time: Moment,
) {
  require book.is_dated_by(author, time)

  claim every seller: Seller, item: T, at: Moment {
    if at >= time {
      book.held(author, seller, item, at) == (book.since(author, seller, item) is not none)
    }
  }
}
