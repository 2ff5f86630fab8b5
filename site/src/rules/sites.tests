import ./evening { forecast }
import ./season { Season }

test "a star is earned by reaching its goal exactly" {
  expect [999, 1000, 2999, 3000, 9000].map(birds => Site.meadow.awards(:star, birds))
    == [0, 1, 2, 3, 3]
  expect [0, 1000, 3000].map(birds => Site.meadow.next_goal(:star, birds)) == [1000, 2000, none]
}

test "a snowflake is earned by reaching its goal exactly, and three is the most" {
  (site, goal) = each((Site.meadow, 8000), (Site.dike, 6500), (Site.oaks, 5000))
  totals = [goal - 1, goal, 3 * goal - 1, 3 * goal, 5 * goal]
  expect totals.map(total => site.awards(:snowflake, total)) == [0, 1, 2, 3, 3]
  expect [0, goal, 3 * goal].map(total => site.next_goal(:snowflake, total))
    == [goal, 2 * goal, none]
}

test "each site has its own goals, and starts with one gate and no stars" {
  expect Site.all.map(site => site.next_goal(:star, 0)) == [1000, 800, 700]
  expect Site.all.map(site => forecast(Season(site).current.marsh).birds()) == [60, 0, 0]
  for site in Site.all {
    expect Season(site).current.marsh.ground.count(it => it == :gate) == 1
  }
}
