part of breaks

// Says that the counts include the number of pages on which the sharing has its first photos.
spec fn is_counted(starts: [Size], photo_count: Int, counts: Counts) -> Bool {
  any pages in 1..starts.size {
    starts[pages - 1] < photo_count <= starts[pages] and counts.has(pages)
  }
}

proof fn next_is_counted(starts: [Size], at: [Break], place: Size, counts: Counts) {
  require is_sharing(starts, at.size - 1), respects(starts, at), place < at.size - 1
  require is_counted(starts, place, counts), counts.most <= place <= 1 << 48
  claim counts.with_photo(at[place]) is some(next) and is_counted(starts, place + 1, next)
}
