// The kinds of task that a handler, or any other caller, can do its work in.

import cores
import queue
import tasks

pub type Place = here | group | isolated | pool | cores_map

pub fn run_in(place: Place, work: concurrent fn()) {
  match place {
    :here => work()
    :group => _ = tasks.all(() => {}, work)
    :isolated => expect tasks.isolated(work) succeeds
    :pool => expect queue.Queue<Int>.new(1).feed_workers(start => start(0), _ => work())
    :cores_map => _ = cores.map([false, true], is_chosen => if is_chosen { work() })
  }
}
