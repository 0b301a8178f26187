// Whether a sample is ready, in the words that mark it wherever it's reported.
import ./names { SampleName }

pub data Verdict { name: SampleName, is_ready: Bool }

// This heads a sample's sheet and its drawings, and begins its status line.
pub fn Verdict.heading(self) -> Text { "{@name}: {@status()}" }

fn Verdict.status(self) -> Str {
  claim (result == "READY") == @is_ready

  if @is_ready { "READY" } else { "NOT READY" }
}
