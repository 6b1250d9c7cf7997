import ../rules/samples { layout_of }

// That's 52,428,800 trips of 104,847,360, which is just over half.
test "the share that's stranded on a vast grid that's cut in two is rounded up" {
  reach = Reach.of(layout_of(samples.vast, samples.down_the_middle(80), scheme: :across_first))
  expect describe(reach) == "No route for 51% of trips, like ○ to □."
}
