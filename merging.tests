import idmap { Id }

// A millimetre of this pipe holds almost exactly 10 ml.
const line = Layout { length_mm: 1_000_000, diameter_mm: 113 }

fn slug(number: u64, tail_mm: Int, volume_ml: Int) -> Slug {
  Slug.new(Id.from_number(number), tail_mm, volume_ml, line)
}

test "slugs a millimetre apart are left alone" {
  slugs = [slug(1, 0, 1000), slug(2, 101, 500)]
  var merges = List<Merge>()
  expect slugs[0].front_mm == 100
  expect merge_touching(slugs, line, edit merges) == slugs
  expect merges.is_empty()
}

test "slugs that touch or overlap become one, with the id of the one ahead" {
  behind = slug(1, 0, 1000)
  ahead = slug(2, each(100, 99, 0), 501)
  var merges = List<Merge>()
  expect merge_touching([behind, ahead], line, edit merges) == [slug(2, 0, 1501)]
  expect merges == [
    Merge { ahead: ahead.id, behind: behind.id, ahead_ml: 501, behind_ml: 1000, merged_ml: 1501 },
  ]
}

test "a merge can push a front into the next slug" {
  slugs = [slug(1, 0, 1000), slug(2, 50, 1000), slug(3, 190, 1000), slug(4, 400, 1000)]
  var merges = List<Merge>()
  expect merge_touching(slugs, line, edit merges) == [slug(3, 0, 3000), slug(4, 400, 1000)]
  expect merges.map(merge => (merge.behind.number(), merge.ahead.number())) == [(1, 2), (2, 3)]
}
