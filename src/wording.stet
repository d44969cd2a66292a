// What the lines of text below the chart have in common.
import extra/tui { Run, Style }
import ./inspection { Job }
import ./units { Nanometers }

pub type Line = List<Run>

pub fn line(title: Str, text: Str, style: Style = Style {}, rest: Str = "") -> Line {
  [
    Run { text: title.pad_end(9), style: Style { dim: true } },
    Run { text, style },
    Run { text: rest },
  ]
}

pub fn turns(distance: Nanometers, job: Job) -> Text {
  "{(F64(distance) / F64(job.feed.units)).to_fixed(2)} turns"
}
