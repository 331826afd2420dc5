// Plays a script from start to finish, under audit.
import ./audit { Audit }
import ./cluster { Cluster, Event, Step }
import ./script { Script }

pub data Finished { cluster: Cluster, audit: Audit }

// n1 is elected first, so that a script knows who leads, and the cluster settles at the end, so
// that every request has a verdict. `watch` gets each event, and the audit of those before it.
pub fn run<E>(script: Script, watch: fn(Duration, Event, Audit) fails E) -> Finished {
  var cluster = Cluster(script.setup), audit = Audit(script.setup.ordered)
  opening: List<Step> = [:elect(0), :settle]
  for step in opening + script.steps + [:settle] {
    cluster.play(step, (now, event) => {
      watch(now, event, audit)
      audit.observe(event)
    })
  }

  audit.check_settled(cluster.nodes())
  Finished { cluster, audit }
}
