test "a kilometre of 300 mm pipe holds 70.686 cubic metres" {
  layout = Layout { length_mm: 1_000_000, diameter_mm: 300 }
  expect layout.area_mm2() == 70_686
  expect layout.capacity_ml() == 70_686_000
}

test "the narrowest and the widest bores have the right area" {
  expect Layout { length_mm: 1, diameter_mm: 1 }.area_mm2() == 1
  expect Layout { length_mm: 1, diameter_mm: 10_000 }.area_mm2() == 78_539_816
}

test "a volume's length is the shortest that has room for it" (layout: Layout, volume_ml: u32) {
  length_mm = layout.length_of(volume_ml)
  expect length_mm * layout.area_mm2() >= Int(volume_ml) * 1000
  expect (length_mm - 1) * layout.area_mm2() < Int(volume_ml) * 1000
}
