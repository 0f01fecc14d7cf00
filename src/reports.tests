import ./slots

table Feature    | shortage: Shortage {
  aging          | Shortage { feature: "aging", cause: :in_use }
  mesh           | Shortage { feature: "mesh", cause: :in_use }
  mesh_set_aside | Shortage { feature: "mesh", cause: :set_aside }
}

// What a job was short of in each second of its wait.
type Seconds = List<Set<Feature>>

fn wait_of(id: Int, seconds: Seconds) -> Wait {
  request = slots.Request {
    owner: slots.Owner { engineer: "ann" },
    mode: :batch,
    needs: ["aging", "mesh"],
  }

  var wait = Wait { id: "{id}", request, began: Moment.epoch(), stretches: [] }
  for short in seconds {
    if short.is_empty() { continue }
    wait.advance(0s, short.map(feature => feature.shortage))
    wait.advance(1s, [])
  }

  wait
}

test "the report agrees with counting each second, and counts a wait once" (jobs: List<Seconds>) {
  var report = Report(none)
  for id, seconds in jobs {
    for _ in 0..2 { report.add(wait_of(id, seconds)) }
  }

  ranking = report.ranking()
  expect ranking.map(blame => (blame.waited, blame.alone)).reversed().is_sorted()
  for feature in Feature.all {
    by_job = jobs.map(seconds => seconds.count(short => short.has(feature))).filter(n => n > 0)
    alone = jobs.sum(seconds => seconds.count(short => short.keys() == [feature]))
    expected = by_job.max().map(longest => Blame {
      shortage: feature.shortage,
      waited: 1s * by_job.sum(),
      alone: 1s * alone,
      jobs: by_job.size,
      longest: 1s * longest,
    })

    expect ranking.first_where(blame => blame.shortage == feature.shortage) == expected
  }
}
