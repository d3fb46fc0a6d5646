// Slows down a connection that sends lines too fast, and says when that has gone on for too long.
import rate_limit { Bucket, BucketLimit }
import tasks
import server/listener

const pace = BucketLimit { n: 10, per: 1s, burst: 50 }

// A hang-up can't be seen until the lines before it have been read, so a backlog has to end.
const max_time_slowed = 1m

pub type Pacer { lines: Bucket, slowed_since: MonotonicTime? = none }

pub fn Pacer.new() -> Pacer { Pacer { lines: Bucket.full(pace, Clock.monotonic()) } }

// Waits until the line that was just read may be obeyed. Returns false if the connection has been
// slowed for too long without a break.
//
// There's a break when a whole burst has been saved up, or when a line has no more input behind it.
// One line that needn't wait isn't a break, since the server may only have woken late.
pub fn Pacer.admit_line(edit self, has_more_input: fn() -> Bool) -> Bool {
  if @lines.is_full(pace, Clock.monotonic()) { @slowed_since = none }
  while @lines.try_take(pace, Clock.monotonic()) is :wait(delay) {
    since = @slowed_since else Clock.monotonic()
    if Clock.monotonic() - since >= max_time_slowed { return false }
    @slowed_since = since
    if tasks.sleep(delay) is not :woke { fail listener.EndReason.aborted }
  }

  if @slowed_since is not none and not has_more_input() { @slowed_since = none }
  true
}
