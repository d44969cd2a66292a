// Puts the causes and the advice into words.
import extra/tui { Style }
import ./advice { Advice, Change }
import ./diagnosis { Cause, Diagnosis }
import ./inspection { Job }
import ./units { microns, millimeters }
import ./wording { Line, line, turns }

pub fn explanation(why: Diagnosis, job: Job) -> List<Line> {
  [
    line("Feed", feed_text(why.feed, job)),
    line("Wave", wave_text(why.wave, job)),
    line("Rest", cause_text(why.rest)),
    line("Try", advice_text(why.advice), Style { bold: true }),
  ]
}

fn cause_text(cause: Cause) -> Text { "{cause.share}%".pad_start(4) + "  Ra {microns(cause.ra)}" }

fn feed_text(feed: Cause, job: Job) -> Text {
  spacing = feed.spacing else return "none"
  "{cause_text(feed)}  every {millimeters(spacing)}{ideal_text(feed, job)}"
}

fn ideal_text(feed: Cause, job: Job) -> Text {
  times = diagnosis.times_ideal(feed, job) else return ""
  hint = if times >= diagnosis.suspect_multiple { "; check the tool" } else { "" }
  ", {times.to_fixed(2)} × ideal{hint}"
}

fn wave_text(wave: Cause, job: Job) -> Text {
  spacing = wave.spacing else return "none"
  "{cause_text(wave)}  every {millimeters(spacing)} = {turns(spacing, job)}"
}

fn advice_text(advice: Advice) -> Text {
  match advice {
    :no_change => "no change needed"
    :no_advice => "no advice from this measurement"
    :change(changes) => changes.map(change => change_text(change)).join(" or ")
    :find_wave => "no feed to suggest; find the wave's cause"
    :look_for_damage => "no feed to suggest; look for tearing, damage or a curve"
  }
}

fn change_text(change: Change) -> Text {
  to = if change.setting is :feed {
    change.to.text()
  } else {
    change.to.text().without_trailing_zeros()
  }

  "{change.setting.name} {to} mm (Ra about {change.estimate} µm)"
}
