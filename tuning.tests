test "the defaults are those that README.md gives" {
  expect default_settings()
    == Settings { noise: 6.0, min_area: 400.0, max_shadow: 30.0, floor_depth: F64.infinity() }
  expect default_settings().work_area is none
}
