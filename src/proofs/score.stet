// Why the tables and the strips together count each tile of each image once.
part of score

spec fn Target.change_in(self, silhouette: Mask, band: Int, column: Int) -> Int {
  @backdrop.wrong_in_tile(silhouette, band, column) - black_in(silhouette, band, column)
}

proof fn backdrop_changes_blank(target: Target, silhouette: Mask, area: Area) {
  claim target.wrong_in(silhouette, area)
    == area.sum((b, c) => black_in(silhouette, b, c))
      + area.within(target.backdrop.area).sum((b, c) => target.change_in(silhouette, b, c))

  raster.sum_within(area, target.backdrop.area, (b, c) => target.change_in(silhouette, b, c))
  grid.sums_add(
    area.top,
    area.bottom,
    area.left,
    area.right,
    (b, c) => black_in(silhouette, b, c),
    (b, c) => target.change_in(silhouette, b, c),
    (b, c) => target.backdrop.wrong_in_tile(silhouette, b, c),
  )
}

proof fn tables_count_the_backdrop(target: Target, silhouette: Mask, area: Area) {
  spec whole = target.black.area

  require target.is_for(silhouette)

  claim target.black.sum_outside(area) + target.backdrop_change.sum_outside(area)
    == target.wrong_in(silhouette, whole) - target.wrong_in(silhouette, area.within(whole))
  claim target.has_backdrop or target.backdrop_change.sum_outside(area) == 0

  totals.sum_outside_is(target.black, area, (b, c) => black_in(silhouette, b, c))
  totals.sum_outside_is(target.backdrop_change, area, (b, c) => target.change_in(silhouette, b, c))
  backdrop_changes_blank(target, silhouette, whole)
  backdrop_changes_blank(target, silhouette, area.within(whole))
  drawn = target.backdrop.area
  if target.has_backdrop {
    prove whole.within(drawn) == drawn and area.within(whole).within(drawn) == area.within(drawn)
  }
}
