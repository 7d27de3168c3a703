test "the understudy's seed has a town in every district" {
  expect first_fair_town(understudy_seed, each(District.all)) is not none
}

test "a seed has a town of its own, the same each time" {
  seed = each(1, 1927, -1, Int.max_value(), Int.min_value())
  district = each(District.all)
  town = first_fair_town(seed, district) else panic("this seed needed the understudy")
  expect town == make_town(seed, district)
  expect town != make_town(understudy_seed, district)
}

test "a town is a puzzle, with a careless corner" {
  town = make_town(each(1..4), each(District.all))
  expect not town.is_a_walkover()
  expect town.opening.props.values().has(:bystander('S'))
}
