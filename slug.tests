import idmap { Id }

const line = Layout { length_mm: 100_000, diameter_mm: 300 }

// Returns a slug that's a metre long.
fn slug_at(tail_mm: Int) -> Slug { Slug.new(Id.from_number(1), tail_mm, 70_686, line) }

fn level(_at_mm: Int) -> Elevation { 0 }

test "a slug goes at the gas's velocity, less the holdup's share" {
  var slug = slug_at(0), pools = Pools.new(line), runoff = Runoff.new()
  expect slug.advance(10_000, 4000, line, edit pools, edit runoff, level, (_, _, _) => 250_000)
    == 10_000
  expect slug.tail_mm == 30_000 and slug.front_mm == 31_000
}

test "a slug changes speed as its tail enters each segment" {
  var slug = slug_at(0), pools = Pools.new(line), runoff = Runoff.new()
  _ = slug.advance(
    14_000,
    1000,
    line,
    edit pools,
    edit runoff,
    level,
    (at_mm, _, _) => if at_mm < 10_000 { 0 } else { 500_000 },
  )

  expect slug.tail_mm == 12_000
}

test "steps that each cover less than a millimetre add up" {
  var slug = slug_at(0), pools = Pools.new(line), runoff = Runoff.new()
  for _ in 0..1000 {
    _ = slug.advance(1, 7, line, edit pools, edit runoff, level, (_, _, _) => 0)
  }

  expect slug.tail_mm == 7
}

test "a slug stops on the millisecond in which its front reaches the outlet" {
  var slug = slug_at(0), pools = Pools.new(line), runoff = Runoff.new()
  expect slug.advance(60_000, 7000, line, edit pools, edit runoff, level, (_, _, _) => 0) == 14_143
  expect slug.has_arrived(line)
}

test "a slug stands still without gas, or where the pipe is full of liquid" {
  var slug = slug_at(500), pools = Pools.new(line), runoff = Runoff.new()
  expect slug.advance(60_000, 0, line, edit pools, edit runoff, level, (_, _, _) => 0) == 60_000
  expect slug.advance(60_000, 3000, line, edit pools, edit runoff, level, (_, _, _) => million)
    == 60_000
  expect slug == slug_at(500)
}
