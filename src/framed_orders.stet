// Every order of a design gives one of the framed design, so what the search rules out for the
// frame is ruled out for the design.
part of framed

// No list that code can hold has more than 2^48 items.
spec fn is_framed(framed: [Patch], patches: [Patch]) -> Bool {
  framed.size == patches.size + 2
    and framed.size <= 1 << 48
    and every index in 0..patches.size { framed[index + 1] == patches[index] }
}

spec fn shifted(order: [Size]) -> [Size] { order.map(index => Size.of(index + 1) else 0) }

spec fn in_frame(patches: [Patch], order: [Size]) -> [Size] {
  [Size(0)] + shifted(order) + [Size.of(patches.size + 1) else 0]
}

proof fn shifting_keeps_counts(order: [Size], index: Size, moved: Size) {
  require moved == index + 1
  claim shifted(order).count_of(moved) == order.count_of(index)

  if order.size > 0 { shifting_keeps_counts(order[..order.size - 1], index, moved) }
}

proof fn shifting_keeps_changes(framed: [Patch], patches: [Patch], order: [Size]) {
  require is_framed(framed, patches), rules.names_only_patches(patches, order)
  claim changes_in(framed, [Size(0)] + shifted(order))
    == figures.changes_from(framed[0].color, patches, order)

  if order.size > 0 {
    earlier = order[..order.size - 1]
    shifting_keeps_changes(framed, patches, earlier)
  }
}

proof fn frame_sews_each_once(framed: [Patch], patches: [Patch], order: [Size]) {
  require is_framed(framed, patches), sews_each_once(patches, order)
  claim sews_each_once(framed, in_frame(patches, order))

  prove every index in 1..patches.size + 1 { shifted(order).count_of(index) == 1 } by {
    shifting_keeps_counts(order, index - 1, index)
  }
}

proof fn frame_keeps_overlaps(framed: [Patch], patches: [Patch], order: [Size]) {
  require is_framed(framed, patches), rules.names_only_patches(patches, order)
  require keeps_overlaps(patches, order)
  claim keeps_overlaps(framed, in_frame(patches, order))
}

proof fn frame_adds_its_changes(framed: [Patch], patches: [Patch], order: [Size]) {
  require is_framed(framed, patches), sews_each_once(patches, order), patches.size > 0
  claim changes_in(framed, in_frame(patches, order))
    == Int(first_color(patches, order) != framed[0].color)
      + changes_in(patches, order)
      + Int(last_color(patches, order) != framed[patches.size + 1].color)

  shifting_keeps_changes(framed, patches, order)
}

proof fn frame_rules_out(
  framed: [Patch],
  patches: [Patch],
  before: Text?,
  after: Text?,
  changes: Int,
) {
  require is_framed(framed, patches), patches.size > 0
  require before is none or before == framed[0].color
  require after is none or after == framed[patches.size + 1].color
  require figures.no_order_needs_fewer(framed, changes + Int(before is none) + Int(after is none))
  claim none_fits_better(patches, before, after, changes)

  prove every order: List<Size> {
    if fits(patches, order, before, after) { changes_in(patches, order) >= changes }
  } by {
    frame_sews_each_once(framed, patches, order)
    rules.is_no_longer_than_its_design(framed, in_frame(patches, order))
    frame_keeps_overlaps(framed, patches, order)
    frame_adds_its_changes(framed, patches, order)
  }
}
