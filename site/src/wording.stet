// Sentences that the cards share.
import ./rules/calling { Verdict }

// Ticks as seconds, to the nearest tenth.
fn seconds(ticks: Int) -> Text {
  tenths = (ticks + 5) / 10
  "{tenths / 10}.{tenths % 10} s"
}

expect [1, 4, 5, 332, 335, 499, 1650].map(seconds)
  == ["0.0 s", "0.0 s", "0.1 s", "3.3 s", "3.4 s", "5.0 s", "16.5 s"]

pub fn announce(verdict: Verdict) -> Text {
  match verdict {
    :uncalled => "Nobody called the turn, so nobody gets the lantern."
    :together(ahead) => "Both crews called {seconds(ahead)} ahead, so nobody gets the lantern."
    :right(caller, ahead) =>
      "The {caller.title} called {seconds(ahead)} ahead, and gets the lantern."
    :false_alarm(caller, ahead) => "The {caller.title} called {seconds(ahead)} ahead. "
      + "False alarm! The {caller.rival().title} gets the lantern."
  }
}
