// The caption that tells a player how to call the turn. reminder.css shows one of its two wordings.
import ./rules/crew { Crew }

pub view Reminder(crew: Crew) {
  <p class="reminder">
    <span class="in-full">
      "When the water slows, hold " <kbd>{crew.key}</kbd> " to call the turn"
    </span>
    <span class="in-short">"Hold " <kbd>{crew.key}</kbd> " when water slows"</span>
  </p>
}
