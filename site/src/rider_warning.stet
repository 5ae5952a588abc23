// Warns a clerk that the rider has changed the card, the day or the taps. The checklist has no
// buttons until they've chosen to check the complaint as it is now.
import ./double_press { SingleClickButton }

pub type Warning = absent | changed | changed_again

// Which of the rider's revisions the page shows, which the clerk is checking, and the last that
// they were told to look up again.
pub type Revisions { shown: Int, looked_up: Int, told_again: Int? = none }

pub fn Revisions.of(first: Int) -> Revisions { Revisions { shown: first, looked_up: first } }

pub fn Revisions.see(edit self, revision: Int) { @shown = revision }

pub fn Revisions.warning(self) -> Warning {
  if @shown == @looked_up { return :absent }
  if @shown == @told_again { :changed_again } else { :changed }
}

// Returns false if they first have to be told that the rider has changed it again.
pub fn Revisions.check_as_it_is_now(edit self) -> Bool {
  if @shown > @looked_up + 1 and @shown != @told_again {
    @told_again = @shown
    return false
  }

  @looked_up = @shown
  true
}

pub view RiderWarning(warning: Warning, on.check) {
  <p class="alert warning" role="alert">
    "The rider has changed the card, the day or the taps since you opened this. Look them up again."
  </p>
  <div><SingleClickButton on.press={on.check()}>"Check it as it is now"</SingleClickButton></div>
  if warning is :changed_again {
    <p class="alert danger" role="alert">"The rider has changed it again. Look it up once more."</p>
  }
}
