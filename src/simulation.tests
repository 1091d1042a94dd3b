import ./command { Job }
import ./script

const calm = Settings { node_count: 3, attempts: 3, loss: 0, power_cuts: 0, seed: 1 }

fn run_script(text: Str, settings: Settings) -> Run {
  run(script.parse(text, settings.node_count).actions, settings)
}

fn Run.first_tick(self, node: NodeId, what: Happening) -> Int {
  event = @events.first_where(event => event.node == node and event.what == what)
  event?.tick else panic("it never happened")
}

test "a crashing command costs each node at most its attempts, and then work goes on" (seed: Int) {
  node_count = each(1, 2, 3, 5)
  ran = run_script("add a\nlog a 5; crash\nlog a 1", Settings { ..calm, node_count, seed })
  expect ran.is_complete
  for id, node in ran.cluster.nodes {
    expect node.tracker.jobs.values() == [Job { name: "a", hours: 1 }]
    expect ran.events.count(event => event.node == id and event.what is :crashed(_)) <= 3
  }
}

test "a majority carries on while a node is away, and that node catches up later" (seed: Int) {
  fault = each("cut", "isolate")
  ran = run_script("{fault} 1 for 5000\ncrash\nadd a", Settings { ..calm, seed })
  expect ran.is_complete
  expect ran.first_tick(1, :settled(1)) < 5000 and ran.first_tick(0, :settled(0)) > 5000
}

test "nothing is committed while a majority is down, however long that is" {
  ran = run_script("cut 2 3 for 60000\ncut 2 for 1\nadd a", calm)
  expect ran.is_complete and ran.first_tick(0, :settled(0)) > 60_000
}

test "a power cut during an attempt is counted, and the command still gets applied" {
  ran = run_script("add a; log a 1; log a 1\nwait 2\ncut 1 for 5", Settings {
    ..calm,
    node_count: 1,
  })

  expect ran.events.any(event => event.what == :lost_power(1))
  expect ran.cluster.nodes[0].trial.failures_at(0) == 1
  expect ran.cluster.nodes[0].tracker.jobs.values() == [Job { name: "a", hours: 2 }]
}

test "a run that can't make progress is called off" {
  ran = run_script("add a", Settings { ..calm, loss: 100 })
  expect not ran.is_complete and ran.events.is_empty()
}

test "the seed decides the whole run" {
  rough = Settings { ..calm, loss: 20, power_cuts: 30 }
  events = run_script("add a\ncrash", rough).events
  expect events == run_script("add a\ncrash", rough).events
  expect events != run_script("add a\ncrash", Settings { ..rough, seed: 2 }).events
}
