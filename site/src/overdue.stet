// Says which questions are overdue, and keeps up with the clock.
import ../../src/questions { Summary }

// The time, to within half a minute.
var now = Clock.now()

task keep_time {
  loop {
    await sleep(30s)
    @now = Clock.now()
  }
}

pub fn is_overdue(question: Summary) -> Bool {
  question.wording.needed_by is some(time) and time <= @now
}
