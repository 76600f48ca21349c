import ./test_helpers/sample_ornaments { fan_of_pores, rim_of_pores, rim_of_spines, star_of_pores }

test "the catalog has sixteen different ornaments" {
  expect catalog().size == 16
  expect Set.of(catalog()).size == 16
}

test "a set can match by shape or by stuff" {
  expect finest_theme([star_of_pores, rim_of_spines, fan_of_pores]) == :stuff(:pores)
  expect finest_theme([rim_of_spines, rim_of_pores]) == :shape(:rim)
}

test "only the largest set counts" {
  expect finest_set_size([]) == 0
  expect finest_set_size([rim_of_spines, star_of_pores]) == 1
  expect finest_set_size([rim_of_spines, rim_of_pores, star_of_pores]) == 2
  expect finest_set_size([rim_of_spines, rim_of_pores, star_of_pores, fan_of_pores]) == 3
  expect finest_set_size(catalog()) == 4
}
