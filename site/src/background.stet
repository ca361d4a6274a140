// Does long work in a worker, so that the page doesn't freeze.
import worker

// A new worker fetches its script, and on a stalled connection that could take any time.
const patience = 2s

// If no worker is ready in time, the page does the job itself.
pub fn run<R: Owned + Copy>(job: pure fn() -> R uses nothing) -> R {
  if not await has_worker() { return job() }
  await worker.run(job) else job()
}

// It's an empty job that's timed, so that a long one on a slow device still gets its worker.
fn has_worker() -> Bool {
  await race(
    () => await worker.run(() => true) else false,
    () => {
      await sleep(patience)
      false
    },
  )
}
