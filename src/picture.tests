test "the picture changes after just the jobs that say so" {
  job = each(Job.all)
  expect (draw(Int(job)) != draw(Int(job) + 1)) == is_changed_by(job)
}

test "the ship starts as nothing, and then a keel" {
  expect draw(0).is_empty()
  expect draw(1) == [`        =========================`, `          /\       /\       /\`]
}

test "the launched ship is on the water, and off its blocks" {
  rows = draw(Job.all.size)
  expect rows[11].starts_with("~~~") and not rows[12].contains(`/\`)
}
