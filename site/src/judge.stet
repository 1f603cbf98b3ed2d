// Works out the verdict on the draft that the address holds, a little at each frame.
import ./address
import ./draft { Draft }
import ./verdict { Trial, Verdict }

live subject: Draft? = if address.requested is :candidate(draft) | :workshop(draft) {
  draft
} else {
  none
}

var trial: Trial? = none

// It's none until it's known.
pub live verdict: Verdict? = if @trial is some(trial) and @subject is some(draft) {
  trial.verdict_on(draft)
} else {
  none
}

task think {
  restart on @subject

  draft = @subject else return
  if not (@trial?.is_about(draft) else false) { @trial = Trial(draft) }
  while @verdict is none {
    _ = await Window.next_frame()
    if edit @trial is some(trial) { trial.advance() }
  }
}
