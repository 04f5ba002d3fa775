// Has a worker settle the policy in force, for "Who gains?".
import worker
import ../gains { Gains }
import ./decisions

// The latest settled figures, which may be for an earlier policy.
pub var gains: Gains? = none
pub live has_current_gains = @gains is some(found) and found.law == decisions.policy.law

task work_out_gains {
  run while not @has_current_gains
  restart on decisions.policy.law

  // Let a slider come to rest first.
  await sleep(200ms)
  law = decisions.policy.law
  loop {
    if await worker.run(() => Gains(law)) is some(found) {
      @gains = found
      return
    }

    // The worker's script couldn't be loaded.
    await sleep(2s)
  }
}
