import ./layout { Layout }
import ./samples { small }
import ./settings { Settings }

// No knot snaps, so a worm that has gone has been delivered.
test "a sample counts the worms that moved in its tick, and all that have been delivered" {
  var network = Network(Layout(small), each(1..=3)), delivered = 0
  for _ in 0..100 {
    before = copy network.traffic.worms
    network.tick(Settings { knots_snap: false })
    (sample, after) = (Sample.of(network), network.traffic.worms)
    delivered += before.count((id, _) => not after.has(id))
    expect sample.tally.delivered == delivered
    expect sample.moving
      == after.count((id, worm) => worm.progress > (before.get(id)?.progress else 0))
  }

  expect delivered > 50
}
