// How a count grows by a run, a stroke or a row.
part of tally

spec fn count_in_row(image: [Row], owner: Int, y: Int, from: Int, to: Int) -> Int {
  opaque

  range_list(from, to).count(x => is_owner(image, owner, x, y))
}

spec fn Tally.has_added(self, before: Tally, image: [Row], y: Int, from: Int, to: Int) -> Bool {
  @counts.size == before.counts.size and every owner, count in @counts {
    count == before.counts[owner] + count_in_row(image, owner, y, from, to)
      and count <= before.counts[owner] + to - from
  }
}

proof fn one_more_run(
  image: [Row],
  owner: Int,
  y: Int,
  from: Int,
  left: Int,
  right: Int,
  is_owned: Bool,
) {
  require from <= left <= right, every x in left..right { is_owner(image, owner, x, y) == is_owned }
  claim count_in_row(image, owner, y, from, right)
    == count_in_row(image, owner, y, from, left) + if is_owned { right - left } else { 0 }

  range_list_join(from, left, right)
}
