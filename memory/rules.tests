test "an edit's budget is twice the pages that the text would fill" {
  layout = Layout { tab_width: 8 }
  expect edit_budget(0, layout) == no_budget and edit_budget(3_840_000, layout).pages == 2000
}

test new_slab_pages {
  0, 5, no_budget                       => 5
  1000, 1, Budget { pages: 2000 }       => 1000
  1000, 1500, Budget { pages: 2000 }    => 1500
  3200, 1, Budget { pages: 2000 }       => 200
  0, 100_000, no_budget                 => slab_pages
  100_000, 1, Budget { pages: 200_000 } => slab_pages
}

test can_afford_giving_back {
  1000, 99  => true
  1000, 100 => false
  0, 0      => false
}

test is_worth_giving_back {
  950_101, 100 => true
  950_100, 100 => false
}
