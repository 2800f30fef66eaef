test "an edit's budget is twice the pages that the text would fill" {
  layout = Layout { tab_width: 8 }
  expect edit_budget(0, layout) == no_budget and edit_budget(3_840_000, layout).pages == 2000
}

test new_slab_pages {
  0, 5, no_budget                       => 5
  1000, 1, Budget { pages: 2000 }       => 1000
  1000, 1500, Budget { pages: 2000 }    => 1500
  3200, 1, Budget { pages: 2000 }       => 200
  0, 100_000, no_budget                 => slab_pages
  100_000, 1, Budget { pages: 200_000 } => slab_pages
}

test should_give_back {
  10_000_000, 999_999, 11_000_000   => true
  10_000_000, 1_000_000, 11_000_000 => false
  900_000, 0, 950_001               => true
  900_000, 0, 950_000               => false
}
