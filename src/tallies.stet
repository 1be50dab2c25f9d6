// Adds up the findings for one row or cell of a report. Every figure in a report comes from here.
import ./findings { Finding }
import ./landings { Wait }

pub type Tally {
  pub readonly lengths: List<Duration> = [],  // Of the complete waits.
  pub readonly incomplete: Int = 0,
  pub readonly unanswered: Int = 0,
  pub readonly canceled: Int = 0,
  pub readonly taken_back: Int = 0,

  // How many of the complete waits had each cause.
  pub readonly left_behind: Int = 0,
  pub readonly passed_full: Int = 0,
  pub readonly passed_with_room: Int = 0,
  pub readonly held: Int = 0,
  pub readonly out_of_service: Int = 0,
}

pub fn Tally.new() -> Tally { Tally {} }

pub fn Tally.add(edit self, finding: Finding) {
  // **Averages.** Only a complete wait changes anything but its own count.
  claim match finding {
    :ended(judged) if judged.is_complete => match judged.ending {
      :answered(wait) => @lengths == old @lengths + [wait.length()]
        and @incomplete == old @incomplete
        and @unanswered == old @unanswered
        and @canceled == old @canceled
        and @taken_back == old @taken_back
      :canceled(it) if it.is_taken_back =>
        self == Tally { ..old self, taken_back: @taken_back } and @taken_back == old @taken_back + 1
      :canceled(_) =>
        self == Tally { ..old self, canceled: @canceled } and @canceled == old @canceled + 1
    }
    :ended(_) | :lost(_) =>
      self == Tally { ..old self, incomplete: @incomplete } and @incomplete == old @incomplete + 1
    :unanswered(_) =>
      self == Tally { ..old self, unanswered: @unanswered } and @unanswered == old @unanswered + 1
  }

  match finding {
    :ended(judged) if judged.is_complete => match judged.ending {
      :answered(wait) => @add_wait(wait)
      :canceled(it) if it.is_taken_back => @taken_back += 1
      :canceled(_) => @canceled += 1
    }
    :ended(_) | :lost(_) => @incomplete += 1
    :unanswered(_) => @unanswered += 1
  }
}

fn Tally.add_wait(edit self, wait: Wait) {
  causes = wait.call.causes
  @lengths.push(wait.length())
  if causes.left_behind > 0 { @left_behind += 1 }
  if causes.passed_full > 0 { @passed_full += 1 }
  if causes.passed_with_room > 0 { @passed_with_room += 1 }
  if causes.longest_hold is not none { @held += 1 }
  if not causes.times_out(wait.answered_at()).is_empty() { @out_of_service += 1 }
}

pub fn Tally.add_all(edit self, other: Tally) {
  claim @lengths == old @lengths + other.lengths
  claim @incomplete == old @incomplete + other.incomplete
  claim @unanswered == old @unanswered + other.unanswered
  claim @canceled == old @canceled + other.canceled
  claim @taken_back == old @taken_back + other.taken_back

  @lengths.extend(other.lengths)
  @incomplete += other.incomplete
  @unanswered += other.unanswered
  @canceled += other.canceled
  @taken_back += other.taken_back
  @left_behind += other.left_behind
  @passed_full += other.passed_full
  @passed_with_room += other.passed_with_room
  @held += other.held
  @out_of_service += other.out_of_service
}

pub data Summary { mean: Duration, median: Duration, ninetieth: Duration, longest: Duration }

// Returns none if there's no complete wait.
pub fn Tally.summary(self) -> Summary? {
  // **Averages.** The mean is that of the complete waits, and of nothing else.
  claim (result is none) == @lengths.is_empty()
  claim if result is some(summary) {
    summary.mean == Duration.from_ms(@lengths.sum(length => length.ms()) / @lengths.size)
      and every length in @lengths { length <= summary.longest }
  }

  claim if result is some(summary) {
    @lengths.has(summary.median)
      and @lengths.has(summary.ninetieth)
      and @lengths.has(summary.longest)
  }

  sorted = @lengths.sorted()
  longest = try sorted.last()
  total_ms = sorted.sum(length => length.ms())
  Summary {
    mean: Duration.from_ms(total_ms / sorted.size),
    median: percentile(sorted, 50),
    ninetieth: percentile(sorted, 90),
    longest,
  }
}

// The shortest of the waits that at least this share of them don't exceed.
fn percentile(sorted: [Duration], percent: Int) -> Duration {
  sorted[(sorted.size * percent).ceil_div(100) - 1]
}
